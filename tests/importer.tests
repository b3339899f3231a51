// These see only what an importer does, and are the examples in README.md.

import continuity { Look, Schedule, ShootDay, StandInCamera, Window }
import grants
import time

test "the stand-in shoot is filed" with continuity {
  shoot = continuity.stand_in_shoot("cards")
  tree = grants.writable("filed")
  report = continuity.file_photos(grants.readable("cards"), shoot.slates, shoot.schedule, tree)
  expect report.filed.map(item => item.placement.look.character) == ["Anna", "Ben", "Anna", "Ben"]
  expect report.unmatched.size == 4
}

test "a slow camera's photo is filed by the slate's time" with continuity {
  day = ShootDay { date: time.Date { year: 2027, month: 1, day: 7 }, frame_rate: 24 }
  camera = StandInCamera { name: "A", clock_error: -45m }
  slate = camera.photograph_slate("1.JPG", day.at("08:00:00:00"))
  photo = camera.photograph("2.JPG", day.at("09:10:00:00"))

  look = Look { scene: "12", character: "Anna", name: "Dry" }
  schedule = Schedule([Window { look, start: day.at("09:00:00:00"), end: day.at("10:00:00:00") }])
  tree = grants.writable("filed")
  report = continuity.file_photos(grants.readable("cards"), [slate], schedule, tree)
  expect report.filed.map(item => item.photo) == [photo]
}
