// Choices and questions, as an importer sees them. Anna and Ben share a setup from 09:00 to 10:00.

import continuity { Choice, Look, Question, Report, Scope, StandInCamera, Window }
import io
import ./helpers { Shoot, at, folders_with_copy, reason_for }
import ./shared_shoot {
  anna, ben, camera_a, camera_b, dry, gown, shoot_together, suit, wet, windows,
}

with continuity

// Each filed photo, with its look and the choices that counted.
fn filings(report: Report) -> List<(Text, Look, List<Choice>)> {
  report.filed.map(item => (item.photo, item.placement.look, item.placement.choices))
}

fn question(camera: Str, numbers: [Str], looks: [Look]) -> Question {
  Question { camera, photos: numbers.map(number => "{camera}/{number}.JPG"), looks: copy looks }
}

test "with no choices, the photos of a shared setup are unmatched" {
  report = shoot_together().file()
  expect filings(report) == [("A/0004.JPG", gown, []), ("B/2.JPG", gown, [])]
  expect report.unmatched.map(item => (item.photo, item.reason)) == [
    ("A/0001.JPG", :several_looks(at("09:07"), [dry, suit])),
    ("A/0002.JPG", :several_looks(at("09:50"), [dry, suit, wet])),
    ("A/0003.JPG", :outside_windows(at("10:00"))),
    ("A/9998.JPG", :several_looks(at("09:05"), [dry, suit])),
    ("A/9999.JPG", :several_looks(at("09:06"), [dry, suit])),
    ("A/s.JPG", :outside_windows(at("08:00"))),
    ("B/1.JPG", :several_looks(at("09:06"), [dry, suit])),
    ("B/s.JPG", :outside_windows(at("08:00"))),
  ]
  expect report.questions == [
    question("A", ["9998", "9999", "0001"], [dry, suit]),
    question("A", ["0002"], [dry, suit, wet]),
    question("B", ["1"], [dry, suit]),
  ]
}

test "a run goes by capture time, across the counter's wrap" {
  run = anna(:run("A/9998.JPG", "A/0003.JPG"))
  report = shoot_together().file([run])
  expect filings(report) == [
    ("A/0001.JPG", dry, [run]),
    ("A/0004.JPG", gown, []),
    ("A/9998.JPG", dry, [run]),
    ("A/9999.JPG", dry, [run]),
    ("B/2.JPG", gown, []),
  ]
  expect reason_for(report, "A/0002.JPG") == :several_looks(at("09:50"), [dry, wet])
  expect reason_for(report, "A/0003.JPG") == :outside_windows(at("10:00"))
  expect reason_for(report, "B/1.JPG") == :several_looks(at("09:06"), [dry, suit])
  expect report.questions
    == [question("A", ["0002"], [dry, wet]), question("B", ["1"], [dry, suit])]
}

test "a run covers its camera's photos of the same instant as an end, in any folder" {
  shoot = shoot_together()
  burst = camera_a.photograph("other/burst.JPG", at("09:06"))
  for nudge in [-1us, 1us] { _ = camera_a.photograph("{nudge}.JPG", at("09:06") + nudge) }
  report = shoot.file([ben(:run("A/9999.JPG", "A/9999.JPG"))])
  expect report.filed.map(item => item.photo) == ["A/0004.JPG", "A/9999.JPG", burst, "B/2.JPG"]
}

test "only the narrowest kind of choice counts, in any order and however often it's given" {
  shoot = shoot_together()
  camera = ben(:camera("A"))
  run = anna(:run("A/9999.JPG", "A/0002.JPG"))
  photo = ben(:photo("A/0001.JPG"))
  look = Choice { covers: :photo("A/0002.JPG"), who: :look(wet) }
  choices = [camera, run, photo, look].list()

  report = shoot.file(each(choices, choices.reversed(), choices + choices))
  expect filings(report) == [
    ("A/0001.JPG", suit, [photo]),
    ("A/0002.JPG", wet, [look]),
    ("A/9998.JPG", suit, [camera]),
    ("A/9999.JPG", dry, [run]),
    ("B/2.JPG", gown, []),
  ]
  expect reason_for(report, "A/0004.JPG") == :against_choices(at("11:30"), [gown], [camera])
  expect report.questions == [question("B", ["1"], [dry, suit])]
  expect shoot.file(choices) == report
}

test "a photo in two runs that disagree isn't filed" {
  first = anna(:run("A/9998.JPG", "A/9999.JPG"))
  second = ben(:run("A/9999.JPG", "A/0001.JPG"))
  report = shoot_together().file(each([first, second], [second, first]))
  expect filings(report) == [
    ("A/0001.JPG", suit, [second]),
    ("A/0004.JPG", gown, []),
    ("A/9998.JPG", dry, [first]),
    ("B/2.JPG", gown, []),
  ]
  expect reason_for(report, "A/9999.JPG")
    == :against_choices(at("09:06"), [dry, suit], [first, second])
  expect report.questions
    == [question("A", ["0002"], [dry, suit, wet]), question("B", ["1"], [dry, suit])]
}

test "a question is split by any other photo that has a corrected time" {
  shoot = shoot_together()
  is_ben = ben(:photo("A/9999.JPG"))
  report = shoot.file([is_ben])
  expect filings(report)[1] == ("A/9999.JPG", suit, [is_ben])
  split = [
    question("A", ["9998"], [dry, suit]),
    question("A", ["0001"], [dry, suit]),
    question("A", ["0002"], [dry, suit, wet]),
    question("B", ["1"], [dry, suit]),
  ]
  expect report.questions == split

  dropped = shoot.file()
  expect reason_for(dropped, "A/9999.JPG") is some(:filed_elsewhere(_))
    and dropped.questions == split

  Fs.write_file("tree/{report.filed[1].filed_as}", "marked up")
  edited = shoot.file([is_ben])
  expect reason_for(edited, "A/9999.JPG") is some(:path_taken(_)) and edited.questions == split
}

test "a question isn't split by a file with no time, and photos of one instant go by path" {
  shoot = shoot_together()
  Fs.write_file("cards/A/9998.MOV", "a video")
  Fs.write_file("cards/A/again/9998.JPG", Fs.files["cards/A/9998.JPG"])
  _ = camera_a.photograph("5.JPG", at("09:06"))
  expect shoot.file().questions[0]
    == question("A", ["9998", "again/9998", "5", "9999", "0001"], [dry, suit])
}

test "a question spans windows that give the same looks in another order" {
  shoot = shoot_together()
  split: List<Window> = [
    Window { look: dry, start: at("09:00"), end: at("09:06") },
    Window { look: suit, start: at("09:00"), end: at("09:30") },
    Window { look: dry, start: at("09:06"), end: at("09:30") },
  ]
  report = Shoot { ..shoot, windows: split }.file()
  expect report.questions
    == [question("A", ["9998", "9999", "0001"], [dry, suit]), question("B", ["1"], [suit, dry])]
}

test "a question ends with its camera's photos, even if the next camera's slate came last" {
  for camera in [camera_a, camera_b] { _ = camera.photograph("1.JPG", at("09:05")) }
  first = camera_a.photograph_slate("s.JPG", at("08:00"))
  last = camera_b.photograph_slate("s.JPG", at("13:00"))
  expect Shoot { slates: [first, last], windows }.file().questions
    == [question("A", ["1"], [dry, suit]), question("B", ["1"], [dry, suit])]
}

test "questions go by the camera's name, though its paths sort later" {
  second = StandInCamera { name: "A-2", clock_error: 0s }
  _ = second.photograph("1.JPG", at("09:01"))
  var shoot = shoot_together()
  shoot.slates.push(second.photograph_slate("s.JPG", at("08:00")))
  expect shoot.file().questions.map(item => item.camera) == ["A", "A", "A-2", "B"]
}

test "a change of mind leaves the first copy, and makes no other" {
  shoot = shoot_together()
  is_ben = ben(:camera("B"))
  first = shoot.file([is_ben])
  expect filings(first) == [("A/0004.JPG", gown, []), ("B/1.JPG", suit, [is_ben])]
  expect reason_for(first, "B/2.JPG") == :against_choices(at("11:10"), [gown], [is_ben])

  files = Fs.files
  expect shoot.file([is_ben]) == first and Fs.files == files

  is_anna = anna(:camera("B"))
  third = shoot.file([is_anna])
  expect reason_for(third, "B/1.JPG") == :filed_elsewhere(first.filed[1].filed_as)
  expect filings(third) == [("A/0004.JPG", gown, []), ("B/2.JPG", gown, [is_anna])]

  fourth = shoot.file()
  expect reason_for(fourth, "B/1.JPG") == :filed_elsewhere(first.filed[1].filed_as)
  expect fourth.questions.map(item => item.camera) == ["A", "A"]
  expect folders_with_copy("B/1.JPG") == ["12/Ben/Suit"]
}

test "a choice for a photo covers it on a card that was unloaded twice" {
  shoot = shoot_together()
  Fs.write_file("cards/A/again/9998.JPG", Fs.files["cards/A/9998.JPG"])
  choice = anna(:photo(each("A/9998.JPG", "A/again/9998.JPG")))
  report = shoot.file([choice])
  expect filings(report)[1..3]
    == [("A/9998.JPG", dry, [choice]), ("A/again/9998.JPG", dry, [choice])]
  expect report.filed[1].filed_as == report.filed[2].filed_as
  expect folders_with_copy("A/9998.JPG") == ["12/Anna/Dry"]
}

test "choices that disagree about identical files file neither" {
  Fs.ignores_case = each(false, true)
  shoot = shoot_together()
  again = each("A/again/9998.JPG", "A/again/9998.jpg")
  Fs.write_file("cards/{again}", Fs.files["cards/A/9998.JPG"])
  choices = [anna(:photo("A/9998.JPG")), ben(:photo(again))]
  report = shoot.file(choices)
  for photo in ["A/9998.JPG", again] {
    expect reason_for(report, photo) == :against_choices(at("09:05"), [dry, suit], copy choices)
  }

  expect folders_with_copy("A/9998.JPG") == []
}

test "a choice gives one copy to identical files whose names differ in case" {
  Fs.ignores_case = each(false, true)
  shoot = shoot_together()
  Fs.write_file("cards/A/again/9998.jpg", Fs.files["cards/A/9998.JPG"])
  choice = anna(each(Scope.photo("A/again/9998.jpg"), :camera("A")))
  report = shoot.file([choice])
  expect folders_with_copy("A/9998.JPG") == ["12/Anna/Dry"]

  first = report.filed.first_where(item => item.photo == "A/9998.JPG") else panic("it's filed")
  expect report.filed.has(continuity.Filed { ..first, photo: "A/again/9998.jpg" })
  expect shoot.file([choice]) == report
}

test "a choice for a photo doesn't cover one that has other bytes, or another name or camera" {
  shoot = shoot_together()
  _ = camera_a.photograph("again/9998.JPG", at("09:05"))
  for path in ["A/renamed.JPG", "a/9998.JPG"] {
    Fs.write_file("cards/{path}", Fs.files["cards/A/9998.JPG"])
  }

  lower = StandInCamera { ..camera_a, name: "a" }.photograph_slate("s.JPG", at("08:00"))
  both = Shoot { ..shoot, slates: shoot.slates + [lower] }
  unchosen = both.file()
  report = both.file([anna(:photo("A/9998.JPG"))])
  expect report.unmatched == unchosen.unmatched.filter(item => item.photo != "A/9998.JPG")
}

test "the rest of a choice's path may be in any case that the disk finds" {
  Fs.ignores_case = true
  choice = ben(:photo("A/9998.jpg"))
  expect filings(shoot_together().file([choice]))[1] == ("A/9998.JPG", suit, [choice])
}

test "a choice may be for a camera with no slate or no photos, and changes nothing" {
  shoot = shoot_together()
  io.make_folders("cards/C")
  Fs.write_file("cards/B/clip.MOV", "a video")
  scopes: List<Scope> = [:camera("B"), :photo("B/1.JPG"), :run("B/1.JPG", "B/2.JPG"), :camera("C")]
  only_a = Shoot { ..shoot, slates: [shoot.slates[0]] }
  report = only_a.file([ben(each(scopes))])
  expect reason_for(report, "B/1.JPG") == :no_slate
  expect report == only_a.file()
}
