fn at(text: Str) -> Moment { time.parse("{text}Z") else panic("that's a time") }

fn slate(photo: Str) -> Slate { Slate { photo, timecode: at("2027-01-07T08:00:00") } }

test "each camera has its own offset" {
  var clocks = Clocks()
  clocks.add_slate(slate("A/1.JPG"), at("2027-01-07T07:57:30"))
  clocks.add_slate(slate("B/DCIM/1.JPG"), at("2027-01-07T09:00:00.5"))
  expect clocks.offset_for("A/DCIM/2.JPG") == 150s
  expect clocks.offset_for("B/2.JPG") == -3600.5s
  expect clocks.offset_for("AB/2.JPG") is none
  expect clocks.offset_for("A") is none
}

test "a clock that was reset years ago is corrected across midnight" {
  var clocks = Clocks()
  clocks.add_slate(slate("A/1.JPG"), at("2000-01-01T23:30:00"))
  offset = clocks.offset_for("A/2.JPG") else panic("A has a slate")
  expect correct(at("2000-01-02T16:15:00"), offset) == at("2027-01-08T00:45:00")
}

test "a slate has to be the only one in a camera's folder" {
  var clocks = Clocks()
  captured = at("2027-01-07T08:00:01")
  expect clocks.add_slate(slate("1.JPG"), captured) fails :no_camera("1.JPG")
  clocks.add_slate(slate("A/1.JPG"), captured)
  expect clocks.add_slate(slate("A/2.JPG"), captured + 1h) fails :second_for_camera("A/2.JPG")
  expect clocks.offset_for("A/3.JPG") == -1s
}
