// These see only what an importer does, and the last is the example in README.md.

import continuity { Choice, Look, Schedule, ShootDay, StandInCamera, Window }
import grants
import time

test "the stand-in shoot is filed" with continuity {
  shoot = continuity.stand_in_shoot("cards")
  tree = grants.writable("filed")
  report = continuity.file_photos(grants.readable("cards"), shoot.slates, shoot.schedule, tree)
  expect report.filed.map(item => item.placement.look.character) == ["Anna", "Ben", "Anna", "Ben"]
  expect report.unmatched.size == 4
}

test "a slow camera's photo is filed by the slate's time" with continuity {
  day = ShootDay { date: time.Date { year: 2027, month: 1, day: 7 }, frame_rate: 24 }
  camera = StandInCamera { name: "A", clock_error: -45m }
  slate = camera.photograph_slate("1.JPG", day.at("08:00:00:00"))
  photo = camera.photograph("2.JPG", day.at("09:10:00:00"))

  look = Look { scene: "12", character: "Anna", name: "Dry" }
  schedule = Schedule([Window { look, start: day.at("09:00:00:00"), end: day.at("10:00:00:00") }])
  tree = grants.writable("filed")
  report = continuity.file_photos(grants.readable("cards"), [slate], schedule, tree)
  expect report.filed.map(item => item.photo) == [photo]
}

test "a person's answers file a shared setup" with continuity {
  shoot = continuity.stand_in_shared_shoot("cards")
  cards = grants.readable("cards")
  tree = grants.writable("filed")
  [first, second] = continuity.file_photos(cards, shoot.slates, shoot.schedule, tree).questions
    else panic("each camera has one question")
  expect first.photos == ["A/anna1.JPG", "A/anna2.JPG", "A/ben.JPG"]
  expect first.looks.map(look => look.character) == ["Anna", "Ben"]

  // The first batch is all Anna but for its last photo, and the second camera followed Ben.
  last = first.photos[first.photos.size - 1]
  choices = [
    Choice { covers: :run(first.photos[0], last), who: :look(first.looks[0]) },
    Choice { covers: :photo(last), who: :character("Ben") },
    Choice { covers: :camera(second.camera), who: :character("Ben") },
  ]

  report = continuity.file_photos(cards, shoot.slates, shoot.schedule, tree, choices)
  expect report.filed.map(item => item.placement.look.character) == ["Anna", "Anna", "Ben", "Ben"]
  expect report.questions == []
}
