// Times, as the logs give them and as the screen shows them. Ghana's clocks never change, so a time
// is just a count of minutes.
import time

// Minutes since the start of 1970.
pub type Minute = Int

pub const hour = 60
pub const day = 24 * hour
pub const week = 7 * day

const weekday_names = ["Mon", "Tue", "Wed", "Thu", "Fri", "Sat", "Sun"]

// Reads a time such as "2026-08-04 05:30". Any seconds are dropped.
pub fn parse(text: Str) -> Minute? {
  (date_text, rest) = text.cut(if text.has('T') { 'T' } else { ' ' })
  date = try time.Date.parse(date_text)
  time_text = try rest

  // Spreadsheets write 5:30 for 05:30.
  padded = if time_text.find(':') == 1 { "0{time_text}" } else { "{time_text}" }
  time_of_day = try time.TimeOfDay.parse(padded)
  date.day_number() * day + time_of_day.hour * hour + time_of_day.minute
}

pub fn start_of_day(minute: Minute) -> Minute { minute.floor_div(day) * day }

pub fn date_of(minute: Minute) -> time.Date { time.Date.from_day_number(minute.floor_div(day)) }

// As in "05:30".
pub fn time_text(minute: Minute) -> Text {
  since_midnight = minute.floor_mod(day)
  "{(since_midnight / hour).zero_pad(2)}:{(since_midnight % hour).zero_pad(2)}"
}

// As in "4 Aug".
pub fn date_text(minute: Minute) -> Text {
  date = date_of(minute)
  "{date.day} {time.month_names[date.month - 1].first_bytes(3)}"
}

// As in "Tue 4 Aug".
pub fn day_text(minute: Minute) -> Text {
  "{weekday_names[date_of(minute).weekday() - 1]} {date_text(minute)}"
}

// As in "Tue 4 Aug 05:30".
pub fn moment_text(minute: Minute) -> Text { "{day_text(minute)} {time_text(minute)}" }

// As in "45m", "2h 05m" or "1d 3h 10m". Nothing is rounded, so the parts of a wait add up.
pub fn length_text(minutes: Int) -> Text {
  require minutes >= 0

  if minutes < hour { return "{minutes}m" }
  within_day = "{minutes % day / hour}h {(minutes % hour).zero_pad(2)}m"
  if minutes < day { within_day } else { "{minutes / day}d {within_day}" }
}

test "a time is read to the minute" {
  expect parse("1970-01-02 01:05") == day + 65
  for text in ["2026-08-04 05:30", "2026-08-04T05:30:59", "2026-08-04 5:30"] {
    expect parse(text).map(minute => moment_text(minute)) == "Tue 4 Aug 05:30"
  }

  expect parse("1969-12-31 23:59").map(minute => moment_text(minute)) == "Wed 31 Dec 23:59"
}

test "a time that's incomplete or doesn't exist is refused" {
  expect parse(each("", "2026-08-04", "2026-02-30 05:30", "2026-08-04 24:00", "4/8/26 5:30"))
    is none
}

test "a length of time is shown in full" {
  expect [0, 59, 60, 125, day, day + 190].map(minutes => length_text(minutes))
    == ["0m", "59m", "1h 00m", "2h 05m", "1d 0h 00m", "1d 3h 10m"]
}

test "the parts of a length of time add up to it" (minutes: u32) {
  var total = 0
  for part in length_text(minutes).words() {
    unit = if part.ends_with("d") { 24 * 60 } else if part.ends_with("h") { 60 } else { 1 }
    total += unit
      * (part[..part.size - 1].to_int() else panic("each part is a number and a letter"))
  }

  expect total == minutes
}
