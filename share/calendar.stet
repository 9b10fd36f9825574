// Production weeks run from Monday to Sunday, by Nigeria's clock. Each is known by its Monday.
import time { Date }

const weeks_ahead = 52

// Nigeria is an hour ahead of UTC all year round.
pub fn today(now: Moment) -> Date { time.date(now + 1h) }

pub fn has_ended(monday: Date, now: Moment) -> Bool {
  // Sunday ends in Nigeria 167 hours after Monday began in UTC. The calendar itself ends in 9999.
  claim if monday.year < 9999 {
    result == (now.micros() >= monday.start_of_day().micros() + 167 * 3_600_000_000)
  }

  time.days_between(monday, today(now)) >= 7
}

// The weeks that can be opened, starting with this one.
pub fn coming_mondays(now: Moment) -> List<Date> {
  first = today(now).monday()
  List.filled_by(weeks_ahead + 1, week => days_after(first, week * 7))
}

pub fn days_after(day: Date, days: Int) -> Date {
  day.plus_days(days) else panic("a production week is nowhere near the calendar's end")
}
