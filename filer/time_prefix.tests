fn of_time(text: Str) -> Text { of(time.parse(text) else panic("that's a time")) }

expect of_time("2027-01-07T09:14:33Z") == "2027-01-07_09-14-33_"
expect of_time("2027-01-08T00:00:00Z") == "2027-01-08_00-00-00_"
expect of_time("0987-06-05T04:03:02Z") == "0987-06-05_04-03-02_"

// A fraction is dropped, even where a Moment is negative.
expect of_time("2027-12-31T23:59:59.999999Z") == "2027-12-31_23-59-59_"
expect of_time("1969-12-31T23:59:59.999999Z") == "1969-12-31_23-59-59_"

expect of(Moment.from_ms(time.max_millis) + 24h) == "9999-12-31_23-59-59_"
expect of(Moment.from_ms(time.min_millis) - 24h) == "0000-01-01_00-00-00_"

test "names sort by time, whatever follows it" (
  date: time.Date,
  clock: time.TimeOfDay,
  other: time.Date,
) {
  first = date.at(clock)
  second = each(first + 1ms, first + 1s, first + 1m, first + 1h, first + 24h, other.at(clock))
  if second.ms() > time.max_millis { return }
  expect (of(first) == of(second)) == (first.seconds() == second.seconds())
  expect ("{of(first)}Z" < "{of(second)}A") == (first.seconds() < second.seconds())
}

test "any time can be cut off again" (at: Moment, rest: Text) {
  (prefix, after) = split("{of(at)}{rest}")
  expect prefix == of(at) and after == rest
}

test "a name that only looks as if it had a time is left whole" {
  name = each(
    "",
    "A_IMG_0002_66e5f92cb2b9.JPG",
    "2027-01-07_09-14-33",
    "2027-01-07_09-14-3x_A.JPG",
    "2027-01-07 09-14-33_A.JPG",
    "2027-01-07_09-14-33é.JPG",
  )
  expect split(name) == ("", name)
}
