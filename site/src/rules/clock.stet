// Times of day. A journey counts minutes from landing, so that midnight matters only here.

const minutes_a_day = 24 * 60

// Minutes since midnight.
pub type ClockTime = Int where 0 <= it < minutes_a_day

// Shows the time that many minutes after landing, as in "14:05".
pub fn show(lands_at: ClockTime, minute: Int) -> Text {
  of_day = (lands_at + minute).floor_mod(minutes_a_day)
  "{(of_day / 60).zero_pad(2)}:{(of_day % 60).zero_pad(2)}"
}

// A phone's number pad has no colon, so "1405" and "14.05" are read as well as "14:05".
pub fn parse(text: Str) -> ClockTime? {
  typed = text.trim().bytes
  if typed.size < 3 { return none }
  (front, minutes) = (typed[..typed.size - 2], typed[typed.size - 2..])
  hours = front.strip_suffix(":") else front.strip_suffix(".") else front
  (hour, minute) = (try hours.parse_digits(10), try minutes.parse_digits(10))
  if hour < 24 and minute < 60 { ClockTime.of(hour * 60 + minute) } else { none }
}

// A clock doesn't say which day it is, so this takes the nearer one. The result is negative for a
// time before landing.
pub fn since_landing(lands_at: ClockTime, time: ClockTime) -> Int {
  claim (lands_at + result).floor_mod(minutes_a_day) == time and -720 <= result < 720

  half_day = minutes_a_day / 2
  (time - lands_at + half_day).floor_mod(minutes_a_day) - half_day
}

test "every minute of the day reads back as it's shown" {
  for time in 0..minutes_a_day { expect parse(show(0, time)) == time }
}

expect show(14 * 60 + 5, 70) == "15:15"
expect show(23 * 60 + 30, 35) == "00:05"
expect show(5, -10) == "23:55"
expect parse(each("09:07", "9:07", "907", " 9.07 ")) == 547
expect parse(each("", "9", "24:00", "12:60", "-1:30", "12:3x", "12:3", ":30")) is none
expect since_landing(23 * 60 + 30, 5) == 35
expect since_landing(5, 23 * 60 + 59) == -6
