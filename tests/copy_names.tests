// The names of copies, as an importer sees them. Anna's dry look is shot from 09:00 to 10:00.

import codec
import continuity { Choice, Look, Question, Report, StandInCamera, Window }
import grants
import io
import sha256
import ./helpers { Shoot, at, copies_in }

with continuity

const dry = Look { scene: "12", character: "Anna", name: "Dry" }
const suit = Look { scene: "12", character: "Ben", name: "Suit" }

const camera_a = StandInCamera { name: "A", clock_error: -45m }
const camera_b = StandInCamera { name: "B", clock_error: 2h }

fn morning(look: Look) -> Window { Window { look, start: at("09:00"), end: at("10:00") } }

// Puts a photo on a card, and returns its fingerprint. `captured` is by its camera's clock.
fn capture(photo: Str, captured: Moment) -> Text {
  contents = continuity.stand_in_jpeg(captured, photo)
  Fs.write_file("cards/{photo}", contents)
  codec.hex(sha256.sha256(contents)[..6])
}

// Each camera photographs the slate at 08:00.
fn shoot(
  windows: [Window] = [morning(dry)],
  cameras: [StandInCamera] = [camera_a, camera_b],
) -> Shoot {
  slates = cameras.map(camera => camera.photograph_slate("s.JPG", at("08:00")))
  Shoot { slates, windows: copy windows }
}

fn filings(report: Report) -> List<(Text, Text)> {
  report.filed.map(item => (item.photo, item.filed_as))
}

// Returns the names that the three copies should have, in shooting order.
fn shoot_across_wrap() -> List<Text> {
  [
    "2027-01-07_09-05-00_A_9999_{capture("A/9999.JPG", at("08:20"))}.JPG",
    "2027-01-07_09-06-00_B_1_{capture("B/1.JPG", at("11:06"))}.JPG",
    "2027-01-07_09-07-00_A_0001_{capture("A/0001.JPG", at("08:22"))}.JPG",
  ]
}

test "two cameras' photos sort in shooting order, across a counter's wrap" {
  paths = shoot_across_wrap().map(name => "12/Anna/Dry/{name}")
  expect filings(shoot().file())
    == [("A/0001.JPG", paths[2]), ("A/9999.JPG", paths[0]), ("B/1.JPG", paths[1])]
  expect copies_in("tree") == paths
}

test "a fraction of a second is dropped" {
  fingerprint = capture("A/2.JPG", at("09:14:59.9"))
  expect filings(shoot().file())
    == [("A/2.JPG", "12/Anna/Dry/2027-01-07_09-59-59_A_2_{fingerprint}.JPG")]
}

test "a night shoot's photos have the date of their corrected time" {
  first = capture("B/3.JPG", at("01:50", day: 8))
  second = capture("A/4.JPG", at("23:30"))
  look = Look { scene: "20", character: "Ben", name: "Coat" }
  _ = shoot([Window { look, start: at("23:00"), end: at("01:00", day: 8) }]).file()
  expect copies_in("tree") == [
    "20/Ben/Coat/2027-01-07_23-50-00_B_3_{first}.JPG",
    "20/Ben/Coat/2027-01-08_00-15-00_A_4_{second}.JPG",
  ]
}

test "a photo that's filed by a choice has its time too, and a question names originals" {
  names = shoot_across_wrap()
  choice = Choice { covers: :camera("B"), who: :character("Ben") }
  report = shoot([morning(dry), morning(suit)]).file([choice])
  expect filings(report) == [("B/1.JPG", "12/Ben/Suit/{names[1]}")]
  expect report.questions
    == [Question { camera: "A", photos: ["A/9999.JPG", "A/0001.JPG"], looks: [dry, suit] }]
}

test "a long name keeps its time and its fingerprint" {
  fingerprint = capture("A/{"x".repeat(240)}.JPG", at("08:20"))
  name = "2027-01-07_09-05-00_A_{"x".repeat(198)}_{fingerprint}.JPG"
  expect shoot().file().filed.map(item => item.filed_as) == ["12/Anna/Dry/{name}"]
  expect name.size <= 255
}

test "names that differ only in case share a copy, with or without a choice" {
  Fs.ignores_case = each(false, true)
  path = "12/Anna/Dry/2027-01-07_09-05-00_A_9999_{capture("A/9999.JPG", at("08:20"))}.JPG"
  Fs.write_file("cards/A/again/9999.jpg", Fs.files["cards/A/9999.JPG"])
  choices: List<Choice> = each([], [Choice { covers: :camera("A"), who: :character("Anna") }])
  expect filings(shoot().file(choices)) == [("A/9999.JPG", path), ("A/again/9999.jpg", path)]
  expect copies_in("tree") == [path]
}

// Puts a photo's copy in the tree under the name that it had before names had times.
fn file_as_before(photo: Str, folder: Str, name: Str) -> Text {
  Fs.write_file("tree/{folder}/{name}", Fs.files["cards/{photo}"])
  "{folder}/{name}"
}

test "a copy with no time in its name counts as filed, and only new copies get one" {
  Fs.ignores_case = each(false, true)
  names = shoot_across_wrap()
  kept = file_as_before("A/9999.JPG", "12/Anna/Dry", names[0][20..])
  Fs.write_file("cards/A/0/9999.jpg", Fs.files["cards/A/9999.JPG"])

  added = ["12/Anna/Dry/{names[1]}", "12/Anna/Dry/{names[2]}"].list()
  expect filings(shoot().file()) == [
    ("A/0/9999.jpg", kept),
    ("A/0001.JPG", added[1]),
    ("A/9999.JPG", kept),
    ("B/1.JPG", added[0]),
  ]
  expect copies_in("tree") == added + [kept]
}

test "a copy with no time that's misfiled or edited is reported, and gets no other" {
  name = "A_1_{capture("A/1.JPG", at("08:20"))}.JPG"
  is_edited = each(false, true)
  path = file_as_before("A/1.JPG", if is_edited { "12/Anna/Dry" } else { "12/Ben/Suit" }, name)
  if is_edited { Fs.write_file("tree/{path}", "marked up") }

  reason: continuity.Reason = if is_edited { :path_taken(path) } else { :filed_elsewhere(path) }
  expect shoot().file().unmatched[0] == continuity.Unmatched { photo: "A/1.JPG", reason }
  expect copies_in("tree") == [path]
}

test "a long name's copy is found, whether or not it was cut to fit a time" {
  extension = "y".repeat(each(3, 21, 22, 40))
  photo = "A/{"x".repeat(200)}.{extension}"
  name = "A_{"x".repeat(198)}_{capture(photo, at("08:20"))}.{extension}"
  path = if each(true, false) {
    file_as_before(photo, "12/Anna/Dry", name)
  } else {
    "12/Anna/Dry/{"2027-01-07_09-05-00_{name}".first_bytes(255)}"
  }

  expect filings(shoot().file()) == [(photo, path)]
  expect filings(shoot().with_slate_error(1m).file()) == [(photo, path)]
  expect shoot([morning(suit)]).file().unmatched.any(item => item.reason == :filed_elsewhere(path))
  expect copies_in("tree") == [path]
}

test "a camera's name isn't mistaken for a time" {
  camera = StandInCamera { name: "2027-01-07_06-00-00", clock_error: 0s }
  photo = "{camera.name}/1.JPG"
  name = "{camera.name}_1_{capture(photo, at("09:05"))}.JPG"
  path = if each(true, false) {
    file_as_before(photo, "12/Anna/Dry", name)
  } else {
    "12/Anna/Dry/2027-01-07_09-05-00_{name}"
  }

  expect filings(shoot(cameras: [camera]).file()) == [(photo, path)]
  expect filings(shoot(cameras: [camera]).with_slate_error(1m).file()) == [(photo, path)]
  expect shoot([morning(suit)], cameras: [camera]).file().filed == []
  expect copies_in("tree") == [path]
}

test "a slate that's mended a little leaves a copy its name, until that's removed" {
  fingerprint = capture("A/1.JPG", at("08:20"))
  mistimed = "12/Anna/Dry/2027-01-07_09-15-00_A_1_{fingerprint}.JPG"
  expect filings(shoot().with_slate_error(10m).file()) == [("A/1.JPG", mistimed)]

  mended = shoot().file()
  expect filings(mended) == [("A/1.JPG", mistimed)] and copies_in("tree") == [mistimed]
  expect mended.filed[0].placement.corrected == at("09:05")

  grants.writable("tree").remove(mistimed)
  _ = shoot().file()
  expect copies_in("tree") == ["12/Anna/Dry/2027-01-07_09-05-00_A_1_{fingerprint}.JPG"]
}

test "a copy whose whole name is put in lower case is another camera's, if the disk can tell" {
  Fs.ignores_case = each(false, true)
  name = "2027-01-07_09-05-00_A_IMG_{capture("A/IMG.JPG", at("08:20"))}.JPG"
  path = file_as_before("A/IMG.JPG", "12/Anna/Dry", name.lower_ascii())

  report = shoot().file()
  if Fs.ignores_case {
    expect report.filed.map(item => item.photo) == ["A/IMG.JPG"]
  } else {
    expect report.filed == [] and report.unmatched[0].reason == :filed_elsewhere(path)
  }

  expect copies_in("tree") == [path]
}

test "of two copies that an older version gave one photo, the first file's is reported" {
  fingerprint = capture("A/1.jpg", at("08:20"))
  Fs.write_file("cards/A/again/1.JPG", Fs.files["cards/A/1.jpg"])
  first = file_as_before("A/1.jpg", "12/Anna/Dry", "A_1_{fingerprint}.jpg")
  second = file_as_before("A/1.jpg", "12/Anna/Dry", "A_1_{fingerprint}.JPG")
  expect filings(shoot().file()) == [("A/1.jpg", first), ("A/again/1.JPG", first)]
  expect copies_in("tree") == [second, first]
}

test "two cameras' identical files keep their own times, though the rest is spelled alike" {
  other = StandInCamera { name: "A_B", clock_error: -50m }
  fingerprint = capture("A/B_1.JPG", at("08:20"))
  Fs.write_file("cards/A_B/1.JPG", Fs.files["cards/A/B_1.JPG"])
  for _ in 0..2 {
    expect filings(shoot(cameras: [camera_a, other]).file()) == [
      ("A/B_1.JPG", "12/Anna/Dry/2027-01-07_09-05-00_A_B_1_{fingerprint}.JPG"),
      ("A_B/1.JPG", "12/Anna/Dry/2027-01-07_09-10-00_A_B_1_{fingerprint}.JPG"),
    ]
  }
}

test "two cameras' identical files share a whole name, even beside a folder that's named alike" {
  fingerprint = capture("A/B_1.JPG", at("08:20"))
  Fs.write_file("cards/A_B/1.JPG", Fs.files["cards/A/B_1.JPG"])
  if each(false, true) { io.make_folders("tree/12/Anna/Dry/a_b_1_{fingerprint}.jpg") }

  path = "12/Anna/Dry/2027-01-07_09-05-00_A_B_1_{fingerprint}.JPG"
  report = shoot(cameras: [camera_a, StandInCamera { ..camera_a, name: "A_B" }]).file()
  expect filings(report) == [("A/B_1.JPG", path), ("A_B/1.JPG", path)]
  expect copies_in("tree") == [path]
}
