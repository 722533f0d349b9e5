// Times, as the logs give them and as the screen shows them. Ghana's clocks never change, so a time
// is just a count of minutes.
import time

// Minutes since the start of 1970.
pub type Minute = Int

pub const hour = 60
pub const day = 24 * hour
pub const week = 7 * day

const weekday_names = ["Mon", "Tue", "Wed", "Thu", "Fri", "Sat", "Sun"]

// Reads a time such as "2026-08-04 05:30" or "04/08/2026 05:30". Any seconds are dropped.
pub fn parse(text: Str) -> Minute? {
  (date_text, rest) = text.cut(if text.has('T') { 'T' } else { ' ' })
  midnight = try parse_date(date_text)
  time_text = try rest

  // Spreadsheets write 5:30 for 05:30.
  padded = if time_text.find(':') == 1 { "0{time_text}" } else { "{time_text}" }
  time_of_day = try time.TimeOfDay.parse(padded)
  midnight + time_of_day.hour * hour + time_of_day.minute
}

// Reads a date with no time, such as "2026-08-04" or "04/08/2026", and returns its first minute.
pub fn parse_date(text: Str) -> Minute? {
  date = try (time.Date.parse(text) else parse_day_first(text))
  date.day_number() * day
}

// Reads a date such as "04/08/2026" or "4/8/2026", which are both in August.
fn parse_day_first(text: Str) -> time.Date? {
  [day_of_month, month, year] = text.split('/').list() else return none
  if day_of_month.size > 2 or month.size > 2 or year.size != 4 { return none }
  time.Date.of(
    try year.parse_digits(10),
    try month.parse_digits(10),
    try day_of_month.parse_digits(10),
  )
}

pub fn start_of_day(minute: Minute) -> Minute { minute.floor_div(day) * day }

pub fn date_of(minute: Minute) -> time.Date { time.Date.from_day_number(minute.floor_div(day)) }

// As in "05:30".
pub fn time_text(minute: Minute) -> Text {
  since_midnight = minute.floor_mod(day)
  "{(since_midnight / hour).zero_pad(2)}:{(since_midnight % hour).zero_pad(2)}"
}

// As in "4 Aug".
pub fn date_text(minute: Minute) -> Text {
  date = date_of(minute)
  "{date.day} {time.month_names[date.month - 1].first_bytes(3)}"
}

// As in "Tue 4 Aug".
pub fn day_text(minute: Minute) -> Text {
  "{weekday_names[date_of(minute).weekday() - 1]} {date_text(minute)}"
}

// As in "Tue 4 Aug 05:30".
pub fn moment_text(minute: Minute) -> Text { "{day_text(minute)} {time_text(minute)}" }

// As in "45m", "2h 05m" or "1d 3h 10m". Nothing is rounded, so the parts of a wait add up.
pub fn length_text(minutes: Int) -> Text {
  require minutes >= 0

  if minutes < hour { return "{minutes}m" }
  within_day = "{minutes % day / hour}h {(minutes % hour).zero_pad(2)}m"
  if minutes < day { within_day } else { "{minutes / day}d {within_day}" }
}

test "a time is read to the minute" {
  expect parse("1970-01-02 01:05") == day + 65
  for text in ["2026-08-04 05:30", "2026-08-04T05:30:59", "2026-08-04 5:30"] {
    expect parse(text).map(minute => moment_text(minute)) == "Tue 4 Aug 05:30"
  }

  expect parse("1969-12-31 23:59").map(minute => moment_text(minute)) == "Wed 31 Dec 23:59"
}

test "a time that's incomplete or doesn't exist is refused" {
  expect parse(each("", "2026-08-04", "2026-02-30 05:30", "2026-08-04 24:00", "4/8/26 5:30"))
    is none
}

test "a date with slashes is read day first, and the time follows as after any date" {
  date = each("04/08/2026", "4/8/2026", "04/8/2026", "4/08/2026")
  time_of_day = each(" 05:30", " 5:30", "T05:30:59")
  expect parse("{date}{time_of_day}") == parse("2026-08-04 05:30")
}

test "a date with slashes is refused if it has any other form" {
  date = each(
    "4/8",
    "4/8/2026/1",
    "/8/2026",
    "004/8/2026",
    "4/008/2026",
    "4/8/026",
    "4/8/02026",
    "+4/8/2026",
    "4/8/-026",
    "2026/08/04",
    "4/8-2026",
  )
  expect parse("{date} 05:30") is none
}

test "every day and month with slashes is read or refused just as it is with dashes" {
  year = each("0000", "1900", "2026", "2028", "9999")
  for month in 0..=32 {
    for date in 0..=32 {
      expected = parse("{year}-{month.zero_pad(2)}-{date.zero_pad(2)} 05:30")
      expect parse("{date}/{month}/{year} 05:30") == expected
      expect parse("{date.zero_pad(2)}/{month.zero_pad(2)}/{year} 05:30") == expected
    }
  }
}

test "a length of time is shown in full" {
  expect [0, 59, 60, 125, day, day + 190].map(minutes => length_text(minutes))
    == ["0m", "59m", "1h 00m", "2h 05m", "1d 0h 00m", "1d 3h 10m"]
}

test "the parts of a length of time add up to it" (minutes: u32) {
  var total = 0
  for part in length_text(minutes).words() {
    unit = if part.ends_with("d") { 24 * 60 } else if part.ends_with("h") { 60 } else { 1 }
    total += unit
      * (part[..part.size - 1].to_int() else panic("each part is a number and a letter"))
  }

  expect total == minutes
}
