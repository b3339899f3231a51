// Which files are one photo, and which only look alike.

import continuity { Choice, Slate, stand_in_jpeg }
import ./helpers { Shoot, at, copies_in, folders_with_copy }
import ./morning_shoot { fast, is_in_tree, matches_tree, start_morning }
import ./shared_shoot { anna, shoot_together }

with continuity

test "photos that a camera gave the same name are both filed" {
  shoot = start_morning()
  for folder in ["100", "101"] { _ = fast.photograph("{folder}/1.JPG", at("09:30")) }
  expect shoot.file().filed.size == 2 and copies_in("tree").size == 2
}

test "photos with the same name that differ only in their last byte are both filed" {
  shoot = start_morning()
  start = stand_in_jpeg(at("09:30") + fast.clock_error) + List.filled(200_000, u8(0))
  for folder in ["100", "101"] {
    Fs.write_file("cards/A/{folder}/1.JPG", concat([start, folder]))
  }

  report = shoot.file()
  expect report.filed.size == 2 and matches_tree(report)
}

test "a card that was unloaded twice gets one copy of each photo" {
  shoot = start_morning()
  photo = fast.photograph("DCIM/1.JPG", at("09:30"))
  Fs.write_file("cards/A/again/DCIM/1.JPG", Fs.files["cards/{photo}"])
  report = shoot.file()
  expect report.filed.size == 2 and report.filed.all(is_in_tree) and copies_in("tree").size == 1
}

test "identical files whose names differ only in case share the first one's copy" {
  Fs.ignores_case = each(false, true)
  shoot = start_morning()
  photo = fast.photograph("DCIM/img.JPG", at("09:30"))
  Fs.write_file("cards/A/again/IMG.jpg", Fs.files["cards/{photo}"])

  report = shoot.file()
  [only] = copies_in("tree") else panic("they get one copy")
  expect only.contains("A_img_") and only.ends_with(".JPG")
  expect report.filed.map(item => item.filed_as) == [only, only]
  expect shoot.file() == report

  // A file that comes later finds that copy, though it's now the first by path.
  Fs.write_file("cards/A/Backup/Img.Jpg", Fs.files["cards/{photo}"])
  expect shoot.file().filed.map(item => item.filed_as) == [only, only, only]
  expect copies_in("tree") == [only]
}

test "identical files from cameras whose names differ only in case are two photos" {
  shoot = shoot_together()
  for file in ["s.JPG", "0004.JPG"] { Fs.write_file("cards/a/{file}", Fs.files["cards/A/{file}"]) }
  lower = Slate { photo: "a/s.JPG", timecode: at(each("08:00", "08:10")) }
  both = Shoot { ..shoot, slates: shoot.slates + [lower] }
  choices: List<Choice> = each([], [anna(:camera("a"))])

  report = both.file(choices)
  expect report.filed.map(item => item.photo) == ["A/0004.JPG", "B/2.JPG", "a/0004.JPG"]
  expect report.filed[0].filed_as.contains("A_0004") and report.filed[2].filed_as.contains("a_0004")
  expect both.file(choices) == report
  expect folders_with_copy("A/0004.JPG") == ["14/Anna/Gown", "14/Anna/Gown"]
}
