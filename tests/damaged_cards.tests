// Names that a card lists, but that can't be looked up. The stand-in disk's lookups can only fail
// as denied, so test/damaged_card.sh tries an I/O error.

import continuity { Choice, InvalidChoice, Unmatched }
import file_details
import grants
import io
import ../filer/names
import ./card_files { CardFile, FolderName }
import ./demo_shoot { camera_a, unload_cards, usual_three }
import ./helpers { at, copies_in, filed_paths, reason_for }
import ./morning_shoot { dry, fast, shoot_morning, slow, start_morning }

with continuity

fn add_damaged_photo() -> Text {
  Fs.denied = ["shoot/cards/A/BAD.JPG"]
  camera_a.photograph("BAD.JPG", at("09:01"))
}

test "a name that can't be looked up is unreadable, and is filed once it can be" {
  shoot = unload_cards()
  bad = add_damaged_photo()
  tree: Path = each("tree", "shoot")
  report = shoot.file(tree: tree)
  expect filed_paths(report) == usual_three and copies_in("{tree}") == usual_three
  expect reason_for(report, bad) == :unreadable(:denied)

  Fs.denied = []
  added = shoot.file(tree: tree).filed[0]
  expect added.photo == bad and added.filed_as.starts_with("12/Anna/Dry/2027-01-07_09-01-00_A_BAD_")
  expect copies_in("{tree}") == [added.filed_as].list() + usual_three
}

test "a damaged name beside the cameras doesn't stop a choice for one" {
  shoot = unload_cards()
  Fs.write_file("shoot/cards/BAD.JPG", "")
  Fs.denied = ["shoot/cards/BAD.JPG"]

  report = shoot.file([Choice { covers: :camera("A"), who: :character("Anna") }])
  expect reason_for(report, "BAD.JPG") == :unreadable(:denied)
  chosen = report.filed[1]
  expect chosen.photo == "A/IMG_0003.JPG"
    and chosen.filed_as.starts_with("13_14/Anna/After the rain/")
  expect copies_in("tree") == (usual_three + [chosen.filed_as]).sorted()
}

test "a choice that names a damaged file is refused as unreadable" {
  shoot = unload_cards()
  bad = add_damaged_photo()
  scopes: List<continuity.Scope> = [:photo(bad), :run(bad, "A/IMG_0002.JPG")]
  choice = Choice { covers: each(scopes), who: :character("Anna") }
  expect shoot.file([choice]) fails InvalidChoice { choice, problem: :unreadable(bad, :denied) }

  expect not Fs.is_folder("tree")
}

test "a slate that names a damaged file fails the call" {
  shoot = unload_cards()
  bad = add_damaged_photo()
  expect shoot.with_slate(bad).file() fails io.Error { path: "A/BAD.JPG", reason: :denied, .. }
  expect not Fs.is_folder("tree")
}

test "a choice for a camera whose folder can't be looked up is refused as unreadable" {
  shoot = unload_cards()
  io.make_folders("shoot/cards/C")
  Fs.denied = ["shoot/cards/C"]
  choice = Choice { covers: :camera("C"), who: :character("Anna") }
  expect shoot.file([choice]) fails InvalidChoice { choice, problem: :unreadable("C", :denied) }
}

test "a folder whose names can't be listed fails the call, even beside a damaged name" {
  shoot = unload_cards()
  _ = add_damaged_photo()
  folder: Path = each("shoot/cards/A/DCIM", "shoot/cards/B/DCIM")
  io.make_folders(folder)
  file_details.chmod(folder, 0)
  expect shoot.file() fails io.Error { reason: :denied, .. }
  expect not Fs.is_folder("tree")
}

test "a folder in the tree that can't be looked up fails the call, since copies may be in it" {
  shoot = unload_cards()
  _ = shoot.file(tree: "shoot")
  io.rename("shoot/12", "shoot/picks")
  Fs.denied = ["shoot/picks"]
  expect shoot.file(tree: "shoot") fails io.Error { path: "picks", reason: :denied, .. }
  expect not Fs.is_folder("shoot/12")
}

test "a handle that has a photo but not its folder fails the call, and doesn't lose that photo" {
  shoot = continuity.stand_in_shoot("cards")
  some_photos = grants.readable_files("cards", ["A", "A/slate.JPG", "B/ben.JPG"], 1 << 20)
  tree = grants.writable("tree")
  expect continuity.file_photos(
    some_photos,
    shoot.slates[..1],
    shoot.schedule,
    tree,
  ) fails io.Error { path: "B", reason: :denied, .. }
}

test "a camera folder that can't be listed is a failure, and not an empty card" {
  shoot = start_morning()
  _ = slow.photograph("1.JPG", at("09:30"))
  file_details.chmod("cards/B", 0)
  expect shoot.file() fails io.Error { reason: :denied, .. }
}

// A damaged card can name a file in a folder, and then say that it's missing when it's looked up.
// A listing with each file's details then leaves it out, as the next call's will.
fn damage_card(lost: Str) {
  skipped = Fs.list_with_stat.calls.size
  _ = grants.readable("cards").walk(folder => not names.is_hidden(folder))
  for call in Fs.list_with_stat.calls[skipped..] {
    :ok(entries) = call.result else panic("the card can be listed")
    Fs.list_with_stat.answer_next(:ok(entries.filter(entry => entry.name != names.last_in(lost))))
  }
}

test "a photo that a damaged card can't look up is still reported" {
  shoot = start_morning()
  lost = fast.photograph("DCIM/1.JPG", at("09:30"))
  kept = fast.photograph("DCIM/2.JPG", at("09:30"))
  damage_card(lost)

  report = shoot.file()
  expect report.filed.map(item => item.photo) == [kept]
  expect reason_for(report, lost) == :unreadable(:missing)
}

// A card may answer one lookup and fail the next.
test "a slate or a choice whose photo is lost only from the listing is refused for that" {
  shoot = shoot_morning()
  choice = Choice { covers: :photo("A/1.JPG"), who: :look(dry) }
  if each(true, false) {
    damage_card("A/1.JPG")
    expect shoot.file([choice]) fails InvalidChoice {
      choice,
      problem: :unreadable("A/1.JPG", :missing),
    }
  } else {
    damage_card("A/slate.JPG")
    expect shoot.file() fails io.Error { path: "A/slate.JPG", reason: :missing, .. }
  }
}

test "a choice of a link that's lost from the listing is refused as unreadable" {
  shoot = shoot_morning()
  file_details.make_symlink("1.JPG", "cards/A/link.JPG")
  damage_card("A/link.JPG")
  choice = Choice { covers: :photo("A/link.JPG"), who: :look(dry) }
  expect shoot.file([choice]) fails InvalidChoice {
    choice,
    problem: :unreadable("A/link.JPG", :missing),
  }
}

test "in any layout, losing a file changes just its own line of the report" (
  lost: CardFile,
  others: [CardFile],
) {
  shoot = start_morning()
  for index, file in others { _ = file.write(index) }
  path = lost.write(others.size)
  healthy = shoot.file()
  damage_card(path)

  report = shoot.file()
  expect report.filed == healthy.filed.filter(item => item.photo != path)
  var unmatched = healthy.unmatched.filter(item => item.photo != path)
  if not lost.folders.has(:hidden) {
    unmatched.push(Unmatched { photo: path, reason: :unreadable(:missing) })
  }

  expect report.unmatched == unmatched.sorted_by(item => item.photo)
}

// `depth` picks one of the names in this file's path, which may be a folder's.
data Damage { file: CardFile, depth: u8 }

test "whichever names can't be looked up, each is listed, and all else is as on a sound card" (
  damages: [Damage],
  others: [CardFile],
  has_choice: Bool,
) {
  shoot = start_morning()
  for index, file in others { _ = file.write(index) }
  var damaged = Set<Text>()
  for index, damage in damages {
    parts = damage.file.write(others.size + index).split('/').list()
    damaged.add(parts[..=Int(damage.depth) % parts.size].join("/"))
  }

  _ = damaged.swap_remove("A")  // The slate is in it.
  choices: List<Choice> = if has_choice {
    [Choice { covers: :camera("A"), who: :look(dry) }]
  } else {
    []
  }

  sound = shoot.file(choices, ".sound")

  Fs.denied = damaged.map(path => "cards/{path}")
  report = shoot.file(choices, each("tree", ".", "cards/A/filed"))

  expect report.filed == sound.filed.filter(item => not is_within(item.photo, damaged))
  seen = damaged.filter(path => {
    folder = path.cut_last('/').0
    not path.contains("/")
      or not (is_within(folder, damaged) or folder.contains(FolderName.hidden.text))
  })

  unmatched = sound.unmatched.filter(item => not is_within(item.photo, damaged))
    + seen.keys().map(photo => Unmatched { photo, reason: :unreadable(:denied) })
  expect report.unmatched == unmatched.sorted_by(item => item.photo)
}

fn is_within(path: Str, places: Set<Text>) -> Bool {
  places.any(place => "{path}/".starts_with("{place}/"))
}

test "a folder in the tree that can't be listed fails the call, unless it's hidden" {
  shoot = unload_cards()
  io.make_folders("tree/lost+found")
  file_details.chmod("tree/lost+found", 0)
  expect shoot.file() fails io.Error { path: "lost+found", reason: :denied, .. }
  expect copies_in("tree") == []

  io.rename("tree/lost+found", "tree/.lost")
  expect filed_paths(shoot.file()) == usual_three and copies_in("tree") == usual_three
}
