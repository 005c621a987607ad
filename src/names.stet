// The names of markets, vendors, items, currencies and measures.

// A name is kept in lower case, so that "Amina" and "amina" can't count as two vendors.
pub type Name = Text where is_name(it)

fn is_name(text: Str) -> Bool {
  1 <= text.size <= 64 and text.bytes.all(c => c is 'a'..='z' | '0'..='9' | '-')
}

// Reads a name that's typed in any case.
pub fn read(word: Str) -> Name? { Name.of(word.lower_ascii()) }

expect read("Mama-Amina2") == "mama-amina2"
expect read("x".repeat(64)) is not none
expect read(each("", "a b", "a,b", "a=b", "é", "x".repeat(65))) is none
