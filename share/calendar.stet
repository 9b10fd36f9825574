// Production weeks run from Monday to Sunday, by Nigeria's clock. Each is known by its Monday.
import time { Date }

const weeks_ahead = 52

// Nigeria is an hour ahead of UTC all year round.
pub fn today(now: Moment) -> Date { time.date(now + 1h) }

pub fn has_ended(monday: Date, now: Moment) -> Bool { time.days_between(monday, today(now)) >= 7 }

// The weeks that can be opened, starting with this one.
pub fn coming_mondays(now: Moment) -> List<Date> {
  first = today(now).monday()
  List.filled_by(weeks_ahead + 1, week => days_after(first, week * 7))
}

pub fn days_after(day: Date, days: Int) -> Date {
  day.plus_days(days) else panic("a production week is nowhere near the calendar's end")
}
