// A tree that's inside the photo folder, or a photo folder that's inside the tree.

import continuity {
  Choice, InvalidChoice, InvalidSlate, StandInCamera, TreeIsPhotoFolder, Unmatched,
}
import grants
import ./card_files { CardFile, FolderName }
import ./demo_shoot { unload_cards, usual_three }
import ./helpers { Shoot, at, everything, filed_paths, reason_for }
import ./morning_shoot { fast, morning_windows, shoot_morning, slow, start_morning }

with continuity

test "a tree inside the photo folder isn't read as photos" {
  shoot = shoot_morning()
  tree: Path = "cards/A/{each("filed", ".filed", "slate")}"
  first = shoot.file(tree: tree)
  expect shoot.file(tree: tree) == first
  expect shoot.file(tree: "cards") fails TreeIsPhotoFolder {}
}

test "an original that's in a tree inside the photo folder is still reported" {
  shoot = Shoot {
    slates: [fast.photograph_slate("100/slate.JPG", at("08:00"))],
    windows: morning_windows,
  }

  _ = fast.photograph("101/1.JPG", at("09:30"))
  report = shoot.file(tree: "cards/A/101")
  expect report.unmatched.map(item => item.photo) == ["A/100/slate.JPG", "A/101/1.JPG"]
  expect reason_for(report, "A/101/1.JPG") == :in_tree
}

test "wherever the tree is on a card, each original is reported, and no copy is" (
  files: [CardFile],
  place: FolderName,
) {
  shoot = start_morning()
  var originals = [shoot.slates[0].photo].list()
  for index, file in files { originals.push(file.write(index, top: "A/")) }

  for _ in 0..2 {
    report = shoot.file(tree: "cards/A/{place.text}")
    reported = report.filed.map(item => item.photo) + report.unmatched.map(item => item.photo)
    expect originals.all(path => reported.count(item => stands_for(item, path)) == 1)
    expect reported.all(item => originals.any(path => stands_for(item, path)))
  }
}

fn stands_for(item: Str, path: Str) -> Bool {
  item == path or (item.ends_with(FolderName.hidden.text) and path.starts_with("{item}/"))
}

test "a camera's folder is refused as the tree, since its photos would be in neither list" {
  var shoot = start_morning([slow])
  shoot.slates.push(fast.photograph_slate("DCIM/slate.JPG", at("08:00")))
  for camera in [fast, slow] { _ = camera.photograph("DCIM/1.JPG", at("09:30")) }
  originals = Fs.files

  expect shoot.file(tree: each("cards/A", "cards/A/DCIM")) fails TreeIsPhotoFolder {}
  expect Fs.files == originals
}

test "a look whose folder is in the photo folder is refused" {
  camera = StandInCamera { ..fast, name: "Anna", photo_folder: "shoot/12" }
  shoot = Shoot { ..start_morning([camera]), cards: "shoot/12" }
  _ = camera.photograph("1.JPG", at("09:30"))
  originals = Fs.files

  expect shoot.file(tree: "shoot") fails TreeIsPhotoFolder {}
  expect Fs.files == originals
}

// Anna's dry look has the folder 12/Anna/Dry.
test "wherever the photo folder is in the tree, it's refused or left as it was" {
  Fs.ignores_case = each(false, true)
  names_to_try = ["12", "Anna", "ANNA", "Dry", "cards"]
  parts = List.filled_by(each(1..=3), _ => each(names_to_try))
  camera = StandInCamera { ..fast, photo_folder: "shoot/{parts.join("/")}" }
  tree: Path = "shoot"
  cards = tree.inside(parts.join("/")) else panic("those are plain names")
  shoot = Shoot { ..start_morning([camera]), cards }
  _ = camera.photograph("1.JPG", at("09:30"))

  originals = grants.readable(cards).walk(_ => true).map(entry => entry.name)
  outcome = some(shoot.file(tree: tree)) catch TreeIsPhotoFolder(_) { none }
  expect grants.readable(cards).walk(_ => true).map(entry => entry.name) == originals
  if parts[0] != "12" or parts.has("cards") { expect outcome?.filed.size == 1 }
}

test "a choice is refused for a file in the tree, but not for one beside it in another case" {
  shoot = unload_cards()
  tree: Path = "shoot/cards/A/filed"
  for path in ["A/filed/1.JPG", "A/FILED/1.JPG"] {
    Fs.write_file("shoot/cards/{path}", Fs.files["shoot/cards/A/IMG_0003.JPG"])
  }

  before = everything()
  choice = Choice { covers: :photo("A/filed/1.JPG"), who: :character("Ben") }
  expect shoot.file([choice], tree) fails InvalidChoice {
    choice,
    problem: :not_listed("A/filed/1.JPG"),
  }

  expect everything() == before

  report = shoot.file([Choice { ..choice, covers: :photo("A/FILED/1.JPG") }], tree)
  chosen: Text = "13_14/Ben/Suit/2027-01-07_11-45-00_A_1_395c1adcbda2.JPG"
  expect filed_paths(report) == [chosen].list() + usual_three
  expect reason_for(report, "A/filed/1.JPG") == :in_tree
}

test "a slate in the tree is blamed on the tree only if it spells the tree's path just so" {
  Fs.ignores_case = true
  shoot = unload_cards()
  tree: Path = "shoot/cards/A/filed"
  Fs.write_file("shoot/cards/A/filed/1.JPG", Fs.files["shoot/cards/A/IMG_0001.JPG"])
  expect shoot.with_slate("A/filed/1.JPG").file(tree: tree) fails TreeIsPhotoFolder {}
  expect shoot.with_slate("A/FILED/1.JPG").file(tree: tree) fails InvalidSlate.not_listed(_)
}

test "a hidden file in a look's folder is listed once, and changes nothing else" {
  shoot = unload_cards()
  var expected = shoot.file(tree: "shoot/cards/A/filed")
  hidden = "A/filed/12/Anna/Dry/.DS_Store"
  Fs.write_file("shoot/cards/{hidden}", "")

  expected.unmatched.push(Unmatched { photo: hidden, reason: :in_tree })
  expected.unmatched.sort_by(item => item.photo)
  expect shoot.file(tree: "shoot/cards/A/filed") == expected
}
