// Names that a card lists, but that can't be looked up. The stand-in disk's lookups can only fail
// as denied, so test/damaged_card.sh tries an I/O error.

import continuity { Choice, InvalidChoice }
import file_details
import grants
import io
import ./demo_shoot { camera_a, unload_cards, usual_three }
import ./helpers { at, copies_in, filed_paths, reason_for }

with continuity

fn add_damaged_photo() -> Text {
  Fs.denied = ["shoot/cards/A/BAD.JPG"]
  camera_a.photograph("BAD.JPG", at("09:01"))
}

test "a name that can't be looked up is unreadable, and is filed once it can be" {
  shoot = unload_cards()
  bad = add_damaged_photo()
  tree: Path = each("tree", "shoot")
  report = shoot.file(tree: tree)
  expect filed_paths(report) == usual_three and copies_in("{tree}") == usual_three
  expect reason_for(report, bad) == :unreadable(:denied)

  Fs.denied = []
  added = shoot.file(tree: tree).filed[0]
  expect added.photo == bad and added.filed_as.starts_with("12/Anna/Dry/2027-01-07_09-01-00_A_BAD_")
  expect copies_in("{tree}") == [added.filed_as].list() + usual_three
}

test "a damaged name beside the cameras doesn't stop a choice for one" {
  shoot = unload_cards()
  Fs.write_file("shoot/cards/BAD.JPG", "")
  Fs.denied = ["shoot/cards/BAD.JPG"]

  report = shoot.file([Choice { covers: :camera("A"), who: :character("Anna") }])
  expect reason_for(report, "BAD.JPG") == :unreadable(:denied)
  chosen = report.filed[1]
  expect chosen.photo == "A/IMG_0003.JPG"
    and chosen.filed_as.starts_with("13_14/Anna/After the rain/")
  expect copies_in("tree") == (usual_three + [chosen.filed_as]).sorted()
}

test "a choice that names a damaged file is refused as unreadable" {
  shoot = unload_cards()
  bad = add_damaged_photo()
  scopes: List<continuity.Scope> = [:photo(bad), :run(bad, "A/IMG_0002.JPG")]
  choice = Choice { covers: each(scopes), who: :character("Anna") }
  expect shoot.file([choice]) fails InvalidChoice { choice, problem: :unreadable(bad, :denied) }

  expect not Fs.is_folder("tree")
}

test "a slate that names a damaged file fails the call" {
  shoot = unload_cards()
  bad = add_damaged_photo()
  expect shoot.with_slate(bad).file() fails io.Error { path: "A/BAD.JPG", reason: :denied, .. }
  expect not Fs.is_folder("tree")
}

test "a choice for a camera whose folder can't be looked up is refused as unreadable" {
  shoot = unload_cards()
  io.make_folders("shoot/cards/C")
  Fs.denied = ["shoot/cards/C"]
  choice = Choice { covers: :camera("C"), who: :character("Anna") }
  expect shoot.file([choice]) fails InvalidChoice { choice, problem: :unreadable("C", :denied) }
}

test "a folder whose names can't be listed fails the call, even beside a damaged name" {
  shoot = unload_cards()
  _ = add_damaged_photo()
  folder: Path = each("shoot/cards/A/DCIM", "shoot/cards/B/DCIM")
  io.make_folders(folder)
  file_details.chmod(folder, 0)
  expect shoot.file() fails io.Error { reason: :denied, .. }
  expect not Fs.is_folder("tree")
}

test "a folder in the tree that can't be looked up fails the call, since copies may be in it" {
  shoot = unload_cards()
  _ = shoot.file(tree: "shoot")
  io.rename("shoot/12", "shoot/picks")
  Fs.denied = ["shoot/picks"]
  expect shoot.file(tree: "shoot") fails io.Error { path: "picks", reason: :denied, .. }
  expect not Fs.is_folder("shoot/12")
}

test "a handle that has a photo but not its folder fails the call, and doesn't lose that photo" {
  shoot = continuity.stand_in_shoot("cards")
  some_photos = grants.readable_files("cards", ["A", "A/slate.JPG", "B/ben.JPG"], 1 << 20)
  tree = grants.writable("tree")
  expect continuity.file_photos(
    some_photos,
    shoot.slates[..1],
    shoot.schedule,
    tree,
  ) fails io.Error { path: "B", reason: :denied, .. }
}
