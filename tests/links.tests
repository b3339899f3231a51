// Links among the photos and in the tree.

import continuity { Choice, InvalidChoice, InvalidSlate, Scope }
import file_details
import grants
import io
import ./demo_shoot { unload_cards, usual_three }
import ./helpers { Shoot, at, copies_in, everything, filed_paths, reason_for }
import ./morning_shoot { shoot_morning }

with continuity

test "a slate that's a link to another camera's photo is refused" {
  shoot = shoot_morning()
  file_details.make_symlink("../B/slate.JPG", "cards/A/link.JPG")
  expect shoot.with_slate("A/link.JPG").file() fails InvalidSlate.not_listed(_)
}

test "a slate that's a link is refused, though a file beside it has its name in another case" {
  shoot = unload_cards()
  io.rename("shoot/cards/A/IMG_0001.JPG", "shoot/cards/A/img_0001.jpg")
  file_details.make_symlink("../B/DSC_0101.JPG", "shoot/cards/A/IMG_0001.JPG")
  expect shoot.file() fails InvalidSlate.not_listed("A/IMG_0001.JPG")
  expect not Fs.is_folder("tree")

  report = shoot.with_slate("A/img_0001.jpg").file()
  expect report.clocks.offsets["A"] == -3607s
  expect filed_paths(report) == usual_three and copies_in("tree") == usual_three
  expect reason_for(report, "A/IMG_0001.JPG") == :not_opened
}

test "a choice of a link is refused, though a file beside it has its name in another case" {
  shoot = unload_cards()
  io.rename("shoot/cards/A/IMG_0003.JPG", "shoot/cards/A/img_0003.jpg")
  file_details.make_symlink("../B/DSC_0102.JPG", "shoot/cards/A/IMG_0003.JPG")
  link = "A/IMG_0003.JPG"
  choice = Choice {
    covers: each(Scope.photo(link), :run("A/IMG_0002.JPG", link)),
    who: :character("Ben"),
  }

  expect shoot.file([choice]) fails InvalidChoice { choice, problem: :not_listed(link) }
  expect not Fs.is_folder("tree")
}

// These have the same key, so only the disk knows which file a path leads to.
const spellings: List<Text> = ["one", "ONE", "one "]

type Spelling = Int where 0 <= it <= 2
type Kind = photo | folder | link_to_photo | link_to_folder | tree
type Card = List<(Spelling, Kind)> where it.size <= 3

// Adds these names to camera A's folder, and returns the tree's path. Each folder has a file named
// 1.JPG, and each link leads to camera B's. Only camera A's originals have the bytes `original`.
fn add_to_card(card: Card, original: [u8]) -> Path {
  stranger = continuity.stand_in_jpeg(at("15:00"))
  Fs.write_file("shoot/cards/B/1.JPG", stranger)
  var tree: Path = "tree"
  for (spelling, kind) in card {
    name = spellings[spelling]
    if grants.readable("shoot/cards/A").stat(name) is not none { continue }
    path: Path = "shoot/cards/A/{name}"
    match kind {
      :photo => io.save(path, original)
      :folder => Fs.write_file("shoot/cards/A/{name}/1.JPG", original)
      :link_to_photo => file_details.make_symlink("../B/1.JPG", path)
      :link_to_folder => file_details.make_symlink("../B", path)
      :tree => if tree.display() == "tree" {
        Fs.write_file("shoot/cards/A/{name}/1.JPG", stranger)
        tree = "shoot/cards/A/{name}"
      }
    }
  }

  tree
}

test "a slate or a choice is accepted just if its path leads to its own camera's original" (
  card: Card,
  spelling: Spelling,
  is_mac: Bool,
) {
  Fs.ignores_case = is_mac
  shoot = unload_cards()
  original = continuity.stand_in_jpeg(at("09:00"))
  tree = add_to_card(card, original)
  path = "A/{spellings[spelling]}{each("", "/1.JPG")}"
  is_original = (grants.readable("shoot/cards").read(path) == original) catch _ { false }

  choice = Choice { covers: :photo(path), who: :character("Ben") }
  is_slate = each(true, false)
  outcome = some(
    if is_slate { shoot.with_slate(path).file(tree: tree) } else { shoot.file([choice], tree) }
  ) catch _ {
    none
  }

  expect (outcome is not none) == is_original
}

fn expect_refused_for(shoot: Shoot, link: Str, tree: Path) {
  before = everything()
  expect shoot.file(tree: tree) fails io.Error { path: link, reason: :link, .. }
  expect everything() == before
}

test "a scene's folder that's a link into the photo folder is refused" {
  shoot = unload_cards()
  file_details.make_symlink("cards/A", "shoot/12")
  expect_refused_for(shoot, "12", "shoot")
}

test "a look's folder that's a link to a hidden folder is refused" {
  shoot = unload_cards()
  io.make_folders("tree/.store")
  io.make_folders("tree/12/Anna")
  file_details.make_symlink("../../.store", "tree/12/Anna/Dry")
  expect_refused_for(shoot, "12/Anna/Dry", "tree")
}

test "a character's folder that's a link to an ordinary folder is refused" {
  shoot = unload_cards()
  io.make_folders("tree/old")
  io.make_folders("tree/13_14")
  file_details.make_symlink("../old", "tree/13_14/Ben")
  expect_refused_for(shoot, "13_14/Ben", "tree")
}

test "the tree itself may be a link, and so may a folder that's no look's" {
  shoot = unload_cards()
  io.make_folders("drive/old")
  file_details.make_symlink("old", "drive/99")
  file_details.make_symlink("drive", "tree")
  expect filed_paths(shoot.file(tree: each("drive", "tree"))) == usual_three
  expect copies_in("drive") == usual_three
}

test "wherever a link in the tree is and leads, it's refused or nothing is saved through it" {
  Fs.ignores_case = each(false, true)
  shoot = unload_cards()
  io.make_folders("shoot/old")
  io.make_folders("shoot/.store")
  io.make_folders("outside")
  link = each(
    "12",
    "12/Anna",
    "12/ANNA",
    "12/Anna/Dry",
    "12/Anna/Dry/best",
    "12/Ben",
    "13_14/Ben/Suit",
    "99",
  )
  targets: List<Path> = [
    "/here/shoot/cards/A",
    "/here/shoot/cards/A/IMG_0002.JPG",
    "/here/shoot/old",
    "/here/shoot/.store",
    "/here/shoot/12",
    "/here/outside",
    "/here/nowhere",
  ]
  if link.cut_last('/') is (folder, some(_)) { grants.writable("shoot").make_folders(folder) }
  top: Path = "shoot"
  place = top.inside(link) else panic("those are plain names")
  file_details.make_symlink(targets[each(0..targets.size)], place)

  named = if Fs.ignores_case { link.replace("ANNA", "Anna") } else { "{link}" }
  if usual_three.any(path => path.starts_with("{named}/")) {
    expect_refused_for(shoot, named, "shoot")
  } else {
    files = Fs.files.size
    expect filed_paths(shoot.file(tree: "shoot")) == usual_three
      and copies_in("shoot") == usual_three
    expect Fs.files.size == files + 4  // One is the lock.
  }
}
