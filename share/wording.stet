// How times are written, on the page and in mail.

pub fn minutes(count: Int) -> Text {
  (hours, rest) = (count / 60, count % 60)
  if hours == 0 { "{rest} min" } else if rest == 0 { "{hours} h" } else { "{hours} h {rest} min" }
}

expect minutes(0) == "0 min" and minutes(120) == "2 h" and minutes(95) == "1 h 35 min"
