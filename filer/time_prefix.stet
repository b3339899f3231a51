// The date and time that start a copy's name, so that a look's folder sorts in shooting order.

import time

// Each 0 stands for a digit.
const shape = "0000-00-00_00-00-00_"

pub const size = shape.size

// Spells a time as in "2027-01-07_09-14-33_", and drops any fraction of a second. One whose year
// doesn't fit in four digits is spelled as the nearest that does.
pub fn of(at: Moment) -> Text {
  claim result.bytes == spelled(parts_of(at))
  claim result.size == size and every byte in result.bytes { byte is '0'..='9' | '-' | '_' }

  date = time.date(at)
  clock = time.time_of_day(at)
  proof padded_digits(date.year)
  proof padded_digits(date.month)
  proof padded_digits(date.day)
  proof padded_digits(clock.hour)
  proof padded_digits(clock.minute)
  proof padded_digits(clock.second)
  "{date.year.zero_pad(4)}-{date.month.zero_pad(2)}-{date.day.zero_pad(2)}_"
    + "{clock.hour.zero_pad(2)}-{clock.minute.zero_pad(2)}-{clock.second.zero_pad(2)}_"
}

// Cuts a name after its time. If it has none, the first part is empty.
pub fn split(name: Str) -> (Str, Str) {
  start = name.first_bytes(size)
  if has_shape(start) { (start, name.trim_prefix(start)) } else { ("", name) }
}

fn has_shape(text: [u8]) -> Bool {
  text.size == size and every i in 0..size {
    if shape[i] == '0' { text[i].is_digit() } else { text[i] == shape[i] }
  }
}

// Names that start with these are in order of time, to the second, whatever comes next in them.
pub proof fn sorts_by_time(first: Moment, second: Moment, first_rest: [u8], second_rest: [u8]) {
  require time.min_millis <= first.ms(), second.ms() <= time.max_millis
  require first.seconds() < second.seconds()

  claim (of(first).bytes + first_rest).less(of(second).bytes + second_rest)

  spec a = parts_of(first)
  spec b = parts_of(second)
  prove time.date(first).is_before(time.date(second)) or time.date(first) == time.date(second)
  prove (a[0], a[1], a[2], a[3]) <= (b[0], b[1], b[2], b[3])
  prove (a[0], a[1], a[2], a[3], a[4], a[5], a[6]) < (b[0], b[1], b[2], b[3], b[4], b[5], b[6])
  parts_decide(a, b, first_rest, second_rest)
}

// The century, the year in it, the month, the day, the hour, the minute and the second.
spec fn parts_of(at: Moment) -> [Int] {
  date = time.date(at)
  clock = time.time_of_day(at)
  [date.year / 100, date.year % 100, date.month, date.day, clock.hour, clock.minute, clock.second]
}

spec fn spelled(parts: [Int]) -> [u8] {
  require parts.size == 7

  year = digits(parts[0]) + digits(parts[1])
  date = year + ['-'] + digits(parts[2]) + ['-'] + digits(parts[3])
  clock = digits(parts[4]) + ['-'] + digits(parts[5]) + ['-'] + digits(parts[6])
  date + ['_'] + clock + ['_']
}

spec fn digits(part: Int) -> [u8] {
  [u8('0' + part.floor_mod(100) / 10), u8('0' + part.floor_mod(10))]
}

proof fn padded_digits(number: Int) {
  require 0 <= number <= 9999

  claim zero_padded(number, 4) == digits(number / 100) + digits(number % 100)
  claim if number <= 99 { zero_padded(number, 2) == digits(number) }
}

proof fn parts_decide(a: [Int], b: [Int], a_rest: [u8], b_rest: [u8]) {
  require a.size == 7, b.size == 7, every part in a + b { 0 <= part <= 99 }
  require (a[0], a[1], a[2], a[3], a[4], a[5], a[6]) < (b[0], b[1], b[2], b[3], b[4], b[5], b[6])

  claim (spelled(a) + a_rest).less(spelled(b) + b_rest)

  prove spelled(a).less(spelled(b))
}
