// Names that a card lists, but that can't be looked up. The stand-in disk's lookups can only fail
// as denied, so test/damaged_card.sh tries an I/O error.

import continuity { Choice, InvalidChoice }
import file_details
import grants
import io
import ./demo_shoot {
  at, camera_a, copies_in, file_into, filed_paths, reasons_for, unload_cards, usual_three,
}

with continuity

fn add_damaged_photo() -> Text {
  unload_cards()
  Fs.denied = ["shoot/cards/A/BAD.JPG"]
  camera_a.photograph("BAD.JPG", at("09:01:00:00"))
}

test "a name that can't be looked up is unreadable, and is filed once it can be" {
  bad = add_damaged_photo()
  tree: Path = each("tree", "shoot")
  report = file_into(tree)
  expect filed_paths(report) == usual_three and copies_in("{tree}") == usual_three
  expect reasons_for(report, bad) == [:unreadable(:denied)]

  Fs.denied = []
  added = file_into(tree).filed[0]
  expect added.photo == bad and added.filed_as.starts_with("12/Anna/Dry/2027-01-07_09-01-00_A_BAD_")
  expect copies_in("{tree}") == [added.filed_as].list() + usual_three
}

test "a damaged name beside the cameras doesn't stop a choice for one" {
  unload_cards()
  Fs.write_file("shoot/cards/BAD.JPG", "")
  Fs.denied = ["shoot/cards/BAD.JPG"]

  report = file_into("tree", [Choice { covers: :camera("A"), who: :character("Anna") }])
  expect reasons_for(report, "BAD.JPG") == [:unreadable(:denied)]
  chosen = report.filed[1]
  expect chosen.photo == "A/IMG_0003.JPG"
    and chosen.filed_as.starts_with("13_14/Anna/After the rain/")
  expect copies_in("tree") == (usual_three + [chosen.filed_as]).sorted()
}

test "a choice that names a damaged file is refused as unreadable" {
  bad = add_damaged_photo()
  scopes: List<continuity.Scope> = [:photo(bad), :run(bad, "A/IMG_0002.JPG")]
  choice = Choice { covers: each(scopes), who: :character("Anna") }
  expect file_into("tree", [choice]) fails InvalidChoice {
    choice,
    problem: :unreadable(bad, :denied),
  }

  expect not Fs.is_folder("tree")
}

test "a slate that names a damaged file fails the call" {
  bad = add_damaged_photo()
  expect file_into("tree", slate_a: bad) fails io.Error { path: "A/BAD.JPG", reason: :denied, .. }
  expect not Fs.is_folder("tree")
}

test "a choice for a camera whose folder can't be looked up is refused as unreadable" {
  unload_cards()
  io.make_folders("shoot/cards/C")
  Fs.denied = ["shoot/cards/C"]
  choice = Choice { covers: :camera("C"), who: :character("Anna") }
  expect file_into("tree", [choice]) fails InvalidChoice {
    choice,
    problem: :unreadable("C", :denied),
  }
}

test "a folder whose names can't be listed fails the call, even beside a damaged name" {
  _ = add_damaged_photo()
  folder: Path = each("shoot/cards/A/DCIM", "shoot/cards/B/DCIM")
  io.make_folders(folder)
  file_details.chmod(folder, 0)
  expect file_into("tree") fails io.Error { reason: :denied, .. }
  expect not Fs.is_folder("tree")
}

test "a folder in the tree that can't be looked up fails the call, since copies may be in it" {
  unload_cards()
  _ = file_into("shoot")
  io.rename("shoot/12", "shoot/picks")
  Fs.denied = ["shoot/picks"]
  expect file_into("shoot") fails io.Error { path: "picks", reason: :denied, .. }
  expect not Fs.is_folder("shoot/12")
}

test "a handle that has a photo but not its folder fails the call, and doesn't lose that photo" {
  shoot = continuity.stand_in_shoot("cards")
  some_photos = grants.readable_files("cards", ["A", "A/slate.JPG", "B/ben.JPG"], 1 << 20)
  tree = grants.writable("tree")
  expect continuity.file_photos(
    some_photos,
    shoot.slates[..1],
    shoot.schedule,
    tree,
  ) fails io.Error { path: "B", reason: :denied, .. }
}
