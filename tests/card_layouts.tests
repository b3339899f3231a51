// Which of the files on a card are found.

import continuity
import io
import ./card_files { CardFile }
import ./helpers { Shoot, at }
import ./morning_shoot { fast, matches_tree, morning_windows, start_morning }

with continuity

test "a card is read as cameras lay it out, with its hidden files" {
  shoot = Shoot {
    slates: [fast.photograph_slate("DCIM/100CANON/IMG_0001.JPG", at("08:00"))],
    windows: morning_windows,
  }

  deep = fast.photograph("{"backup/".repeat(40)}IMG_0003.JPG", at("09:30"))
  _ = fast.photograph("DCIM/100CANON/IMG_0002.JPG", at("09:30"))
  _ = fast.photograph("DCIM/100CANON/.IMG_0004.JPG", at("09:30"))
  Fs.write_file("cards/A/DCIM/100CANON/._IMG_0002.JPG", "a Mac's notes")
  Fs.write_file("cards/.DS_Store", "")
  io.make_folders("cards/A/MISC")

  report = shoot.file()
  expect report.filed.map(item => item.photo)
    == ["A/DCIM/100CANON/.IMG_0004.JPG", "A/DCIM/100CANON/IMG_0002.JPG", deep]
  expect report.unmatched.map(item => (item.photo, item.reason)) == [
    (".DS_Store", :no_capture_time),
    ("A/DCIM/100CANON/._IMG_0002.JPG", :no_capture_time),
    ("A/DCIM/100CANON/IMG_0001.JPG", :outside_windows(at("08:00"))),
  ]
  expect matches_tree(report)
}

test "every file in any layout is filed or listed, or its hidden folder is" (files: [CardFile]) {
  shoot = start_morning()
  var filed = Set<Text>(), unmatched = Set.of([shoot.slates[0].photo])
  for index, file in files {
    folders = file.folders.map(folder => folder.text)
    path = file.write(index)
    if file.folders.find(:hidden) is some(depth) {
      unmatched.add(folders[..=depth].join("/"))
    } else if file.is_photo and file.folders.first() == :camera {
      filed.add(path)
    } else {
      unmatched.add(path)
    }
  }

  report = shoot.file()
  expect report.filed.map(item => item.photo) == filed.keys().sorted()
  expect report.unmatched.map(item => item.photo) == unmatched.keys().sorted()
  expect matches_tree(report)
}

test "a missing photo folder is a failure, and not an empty shoot" {
  expect Shoot { slates: [], windows: morning_windows }.file() fails io.Error {
    reason: :missing,
    ..,
  }

  expect not Fs.is_folder("tree")
}
