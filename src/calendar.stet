// The day and the month that an hour is in, in UTC.
import time { Date, YearMonth }
import ./window { Hour }

pub fn date_of(hour: Hour) -> Date { time.date(window.start_of(hour)) }

pub fn month_of(hour: Hour) -> YearMonth { date_of(hour).year_month() }
