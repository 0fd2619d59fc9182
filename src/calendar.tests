// The hour that this minute is in. It's written as "2027-01-30 10:40".
pub fn hour_at(minute: Str) -> Hour { window.hour_of(moment_at(minute)) }

pub fn moment_at(minute: Str) -> Moment {
  time.parse("{minute.replace(" ", "T")}:00Z") else panic("it's a date and a time")
}

expect "{date_of(hour_at("2028-02-29 23:59"))}" == "2028-02-29"
expect "{month_of(hour_at("2027-12-31 23:59"))}" == "2027-12"
expect "{month_of(hour_at("2028-01-01 00:00"))}" == "2028-01"
