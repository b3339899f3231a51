const date = time.Date { year: 2027, month: 1, day: 7 }

fn day_at(frame_rate: FrameRate) -> ShootDay { ShootDay { date, frame_rate } }

test "a frame is a fraction of a second" {
  expect day_at(24).at("07:58:12:06") == time.parse("2027-01-07T07:58:12.250Z")
  expect day_at(25).at("23:59:59:24") == time.parse("2027-01-07T23:59:59.960Z")
  expect day_at(30).at(" 00:00:00;15\n") == time.parse("2027-01-07T00:00:00.500Z")
}

test "a mistyped timecode is refused" {
  typed = each(
    "",
    "07:58:12",
    "7:58:12:06",
    "24:00:00:00",
    "07:60:12:06",
    "07:58:60:06",
    "07:58:12:24",
    "07:58:12:-1",
    "07:58:12.06",
    "07:58:12:066",
    "07:58:1é06",
  )
  expect day_at(24).at(typed) fails InvalidTimecode { .. }
}

test "every frame of the day reads as its own time" (clock: time.TimeOfDay, frame: u8) {
  typed = [clock.hour, clock.minute, clock.second, frame % 25].map(n => n.zero_pad(2)).join(":")
  seconds = clock.hour * 3600 + clock.minute * 60 + clock.second
  expect day_at(25).at(typed) - date.start_of_day() == 1s * seconds + 40ms * Int(frame % 25)
}

test "at any frame rate, a second has just that many frames" {
  rate = each(24, 25, 30, 48, 50, 60)
  for frame in 0..rate {
    elapsed = day_at(rate).at("00:00:00:{frame.zero_pad(2)}") - date.start_of_day()
    expect elapsed.micros() == frame * 1_000_000 / rate
  }

  expect day_at(rate).at("00:00:00:{rate}") fails InvalidTimecode { .. }
}
