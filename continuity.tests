import ./filer/photo_file

with continuity

const day = ShootDay { date: time.Date { year: 2027, month: 1, day: 7 }, frame_rate: 24 }

test "a stand-in camera stamps its photos by its wrong clock" {
  camera = StandInCamera { name: "A", clock_error: -90s }
  slate = camera.photograph_slate("1.JPG", day.at("08:00:00:06"))
  expect slate == Slate { photo: "A/1.JPG", timecode: day.at("08:00:00:06") }
  expect photo_file.capture_time(Fs.files["cards/A/1.JPG"]) == day.at("07:58:30:06")
}

test "a stand-in photo keeps any capture time" (
  date: time.Date,
  clock: time.TimeOfDay,
  micros: u8,
) {
  captured = date.at(clock) + 1us * Int(micros)
  expect photo_file.capture_time(stand_in_jpeg(captured)) == captured
}
