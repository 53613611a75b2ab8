fn in_utc(day: Str, at: Str) -> Text {
  local =
    moment(Date.parse(day) else panic("not a date"), TimeOfDay.parse(at) else panic("not a time"))
  time.format(local).first_bytes(16)
}

expect in_utc("2027-03-02", "00:30") == "2027-03-01T23:30"
expect in_utc("2027-07-02", "10:00") == "2027-07-02T08:00"
expect in_utc("2027-03-28", "02:30") == "2027-03-28T01:30"
expect in_utc("2027-10-31", "02:30") == "2027-10-31T00:30"
expect "{date(time.parse("2027-03-01T23:30:00Z") else Moment.epoch())}" == "2027-03-02"
