// The day and the month that an hour is in, in UTC.
import time { Date, YearMonth }
import ./window { Hour }

pub fn date_of(hour: Hour) -> Date { time.date(window.start_of(hour)) }

pub fn month_of(hour: Hour) -> YearMonth { date_of(hour).year_month() }

// So a month that has ended stays ended, for as long as the hour doesn't go back.
pub proof fn months_follow_hours(earlier: Hour, later: Hour) {
  require earlier <= later
  claim month_of(earlier) <= month_of(later)
}
