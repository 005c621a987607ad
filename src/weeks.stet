// Weeks run from Monday to Sunday, and go by the date of their Monday.
import time { Date }

const furthest_ahead_of_utc = 14h

pub type Week = distinct Date

pub fn of(day: Date) -> Week {
  // It began on a Monday, up to six days earlier. Only the calendar's first week is cut short.
  claim 0 <= time.epoch_day(day) - time.epoch_day(result.value) < 7
  claim if day.year > 0 { time.weekday_of(result.value) == 1 }

  Week(day.monday())
}

// The calendar's first week, in the year 0, has none before it.
pub fn Week.previous(self) -> Week? {
  claim if result is some(earlier) {
    earlier == @week_before() and time.epoch_day(earlier.value) == time.epoch_day(@value) - 7
  } else {
    @value.year == 0
  }

  Week(try @value.plus_days(-7))
}

pub spec fn Week.week_before(self) -> Week {
  Week(time.date_of_epoch_day(time.epoch_day(@value) - 7))
}

// That many weeks, going back from this one. There are fewer at the start of the calendar.
pub fn Week.going_back(self, count: u8) -> List<Week> {
  claim never panics
  claim result.size == min(Int(count), @weeks_so_far())
  claim every back, week in result {
    time.epoch_day(week.value) == time.epoch_day(@value) - 7 * back
  }

  var all = List<Week>()
  for back in 0..Int(count) {
    invariant all.size == min(back, @weeks_so_far())

    if @value.plus_days(-7 * back) is some(monday) { all.push(Week(monday)) }
  }

  all
}

// The calendar begins 719,528 days before 1970.
pub spec fn Week.weeks_so_far(self) -> Int { (time.epoch_day(@value) + 719_528) / 7 + 1 }

// Staff write their local date, which may already be tomorrow in UTC.
pub fn has_begun_somewhere(day: Date, now: Moment) -> Bool {
  day <= time.date(now + furthest_ahead_of_utc)
}

test "a week runs from Monday to Sunday, even over a new year" {
  monday = Date { year: 2026, month: 12, day: 28 }
  expect of(each(monday, Date { year: 2027, month: 1, day: 3 })) == Week(monday)
  expect of(Date { year: 2027, month: 1, day: 4 }) != Week(monday)
}

test "a day begins 14 hours before it does in UTC" {
  day = Date { year: 2027, month: 1, day: 4 }
  expect has_begun_somewhere(day, day.start_of_day() - 14h)
  expect not has_begun_somewhere(day, day.start_of_day() - 14h - 1s)
}
