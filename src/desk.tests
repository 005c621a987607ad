// Handles requests as talk.stet does, but without a connection or a disk.
import time { Date }
import ./commands
import ./fixtures { january, sample_tables }
import ./protocol
import ./queries
import ./state { State }
import ./tables { Tables }

pub data Desk {
  state: State = State(),
  tables: Tables = sample_tables(),
  today: Date = january(7),  // a Thursday
}

pub fn Desk.send(edit self, line: Str) -> Text {
  match protocol.parse(line, @today.start_of_day()) {
    :login(_) => panic("main.tests has the tests of signing in")
    :query(query) => queries.run(@state, @tables, query)
    :command(command) => commands.run(edit @state, @tables, command)
  }
}

pub fn Desk.lines(edit self, line: Str) -> List<Text> {
  @send(line).lines().map(part => Text(part))
}
