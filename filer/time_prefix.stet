// The date and time that start a copy's name, so that a look's folder sorts in shooting order.

import time

// Each 0 stands for a digit.
const shape = "0000-00-00_00-00-00_"

pub const size = shape.size

// Spells a time as in "2027-01-07_09-14-33_", and drops any fraction of a second. One whose year
// doesn't fit in four digits is spelled as the nearest that does.
pub fn of(at: Moment) -> Text {
  date = time.date(at)
  clock = time.time_of_day(at)
  "{date.year.zero_pad(4)}-{date.month.zero_pad(2)}-{date.day.zero_pad(2)}_"
    + "{clock.hour.zero_pad(2)}-{clock.minute.zero_pad(2)}-{clock.second.zero_pad(2)}_"
}

// Cuts a name after its time. If it has none, the first part is empty.
pub fn split(name: Str) -> (Str, Str) {
  start = name.first_bytes(size)
  if has_shape(start) { (start, name.trim_prefix(start)) } else { ("", name) }
}

fn has_shape(text: [u8]) -> Bool {
  text.size == size and every i in 0..size {
    if shape[i] == '0' { text[i].is_digit() } else { text[i] == shape[i] }
  }
}
