// The time at which something was captured.
import time

// Microseconds since 1970, from the start of the year 0 to the end of 9999.
pub type Timestamp = Int where -62_167_219_200 * one_second <= it < 253_402_300_800 * one_second

pub const one_second = 1_000_000

// Reads an archive's 14 digits (20010203040506), a day (2001-02-03) or an RFC 3339 time.
pub fn parse(text: [u8]) -> Timestamp? {
  claim every timestamp: Timestamp {
    if are_digits_of(text, timestamp) and timestamp % one_second == 0 { result == timestamp }
  }

  moment = parse_digits(text)
    else time.Date.parse(text).map(day => day.start_of_day())
    else time.parse(text)
  Timestamp.of((try moment).micros())
}

fn parse_digits(text: [u8]) -> Moment? {
  if text.size != 14 { return none }
  number = try text.parse_digits(10)
  day = number / 1_000_000
  clock = number % 1_000_000
  date = try time.Date.of(day / 10_000, day / 100 % 100, day % 100)
  date.at(try time.TimeOfDay.of(clock / 10_000, clock / 100 % 100, clock % 100))
}

// Whether `text` is YYYYMMDDhhmmss for the second that `timestamp` is in, in UTC.
pub spec fn are_digits_of(text: [u8], timestamp: Int) -> Bool {
  number = text.parse_digits(10) else return false
  year = number / 10_000_000_000
  date = time.Date.of(year, number / 100_000_000 % 100, number / 1_000_000 % 100) else return false
  (hour, minute, second) = (number / 10_000 % 100, number / 100 % 100, number % 100)
  text.size == 14
    and hour < 24
    and minute < 60
    and second < 60
    and timestamp.floor_div(one_second)
      == time.epoch_day(date) * 86_400 + hour * 3600 + minute * 60 + second
}

// Returns the 14 digits by which an archive names a capture.
pub fn digits(timestamp: Timestamp) -> Text {
  claim are_digits_of(result, timestamp)

  moment = Moment.from_seconds(timestamp.floor_div(one_second))
  date = time.date(moment)
  clock = time.time_of_day(moment)
  day_digits = Int(date.year) * 10_000 + Int(date.month) * 100 + Int(date.day)
  clock_digits = Int(clock.hour) * 10_000 + Int(clock.minute) * 100 + Int(clock.second)
  number = day_digits * 1_000_000 + clock_digits

  // The digits read back as the number, and each field can be taken out of that again.
  proof number_reads_back(number, 14)
  prove number / 10_000_000_000 == date.year
  prove number / 10_000 % 100 == clock.hour
  prove number / 100 % 100 == clock.minute

  number.zero_pad(14)
}
