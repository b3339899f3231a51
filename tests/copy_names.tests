// The names of copies, as an importer sees them. Anna's dry look is shot from 09:00 to 10:00.

import codec
import continuity { Choice, Look, Question, Report, Schedule, Slate, StandInCamera, Window }
import grants
import sha256
import time

with continuity

const dry = Look { scene: "12", character: "Anna", name: "Dry" }
const suit = Look { scene: "12", character: "Ben", name: "Suit" }

const camera_a = StandInCamera { name: "A", clock_error: -45m }
const camera_b = StandInCamera { name: "B", clock_error: 2h }

fn at(clock: Str, day: Int = 7) -> Moment {
  time.parse("2027-01-{day.zero_pad(2)}T{clock}Z") else panic("that's a time")
}

fn morning(look: Look) -> Window { Window { look, start: at("09:00:00"), end: at("10:00:00") } }

// Puts a photo on a card, and returns its fingerprint. `captured` is by its camera's clock.
fn capture(photo: Str, captured: Moment) -> Text {
  contents = continuity.stand_in_jpeg(captured, photo)
  Fs.write_file("cards/{photo}", contents)
  codec.hex(sha256.sha256(contents)[..6])
}

fn file_cards(windows: [Window] = [morning(dry)], choices: [Choice] = []) -> Report {
  slates = [camera_a, camera_b].map(camera => camera.photograph_slate("s.JPG", at("08:00:00")))
  tree = grants.writable("tree")
  continuity.file_photos(grants.readable("cards"), slates, Schedule(windows), tree, choices)
}

fn filings(report: Report) -> List<(Text, Text)> {
  report.filed.map(item => (item.photo, item.filed_as))
}

// Every file in the tree but the lock, sorted by path.
fn copies() -> List<Text> {
  paths = Fs.files.keys().filter_map(path => path.strip_prefix("tree/").map(rest => "{rest}"))
  paths.filter(path => path != ".continuity.lock").sorted()
}

// Returns the names that the three copies should have, in shooting order.
fn shoot_across_wrap() -> List<Text> {
  [
    "2027-01-07_09-05-00_A_9999_{capture("A/9999.JPG", at("08:20:00"))}.JPG",
    "2027-01-07_09-06-00_B_1_{capture("B/1.JPG", at("11:06:00"))}.JPG",
    "2027-01-07_09-07-00_A_0001_{capture("A/0001.JPG", at("08:22:00"))}.JPG",
  ]
}

test "two cameras' photos sort in shooting order, across a counter's wrap" {
  paths = shoot_across_wrap().map(name => "12/Anna/Dry/{name}")
  expect filings(file_cards())
    == [("A/0001.JPG", paths[2]), ("A/9999.JPG", paths[0]), ("B/1.JPG", paths[1])]
  expect copies() == paths
}

test "a fraction of a second is dropped" {
  fingerprint = capture("A/2.JPG", at("09:14:59.9"))
  expect filings(file_cards())
    == [("A/2.JPG", "12/Anna/Dry/2027-01-07_09-59-59_A_2_{fingerprint}.JPG")]
}

test "a night shoot's photos have the date of their corrected time" {
  first = capture("B/3.JPG", at("01:50:00", day: 8))
  second = capture("A/4.JPG", at("23:30:00"))
  look = Look { scene: "20", character: "Ben", name: "Coat" }
  _ = file_cards([Window { look, start: at("23:00:00"), end: at("01:00:00", day: 8) }])
  expect copies() == [
    "20/Ben/Coat/2027-01-07_23-50-00_B_3_{first}.JPG",
    "20/Ben/Coat/2027-01-08_00-15-00_A_4_{second}.JPG",
  ]
}

test "a photo that's filed by a choice has its time too, and a question names originals" {
  names = shoot_across_wrap()
  choice = Choice { covers: :camera("B"), who: :character("Ben") }
  report = file_cards([morning(dry), morning(suit)], [choice])
  expect filings(report) == [("B/1.JPG", "12/Ben/Suit/{names[1]}")]
  expect report.questions
    == [Question { camera: "A", photos: ["A/9999.JPG", "A/0001.JPG"], looks: [dry, suit] }]
}

test "a long name keeps its time and its fingerprint" {
  fingerprint = capture("A/{"x".repeat(240)}.JPG", at("08:20:00"))
  name = "2027-01-07_09-05-00_A_{"x".repeat(198)}_{fingerprint}.JPG"
  expect file_cards().filed.map(item => item.filed_as) == ["12/Anna/Dry/{name}"]
  expect name.size <= 255
}

test "names that differ only in case share a copy, with or without a choice" {
  Fs.ignores_case = each(false, true)
  path = "12/Anna/Dry/2027-01-07_09-05-00_A_9999_{capture("A/9999.JPG", at("08:20:00"))}.JPG"
  Fs.write_file("cards/A/again/9999.jpg", Fs.files["cards/A/9999.JPG"])
  choices: List<Choice> = each([], [Choice { covers: :camera("A"), who: :character("Anna") }])
  expect filings(file_cards(choices: choices)) == [("A/9999.JPG", path), ("A/again/9999.jpg", path)]
  expect copies() == [path]
}
