import file_details
import tasks
import ./filer/names
import ./filer/photo_file
import ./filer/samples
import ./filer/time_prefix
import ./tests/card_files { CardFile, FolderName }
import ./tests/helpers { Shoot, at, copies_in, folders_with_copy, reason_for }
import ./tests/morning_shoot {
  Call, dry, fast, is_in_tree, matches_tree, morning_windows, shoot_morning, slow, start_morning,
  suit, wet,
}

with continuity

test "a stand-in camera stamps its photos by its wrong clock" {
  camera = StandInCamera { name: "A", clock_error: -90s }
  slate = camera.photograph_slate("1.JPG", at("08:00:00.25"))
  expect slate == Slate { photo: "A/1.JPG", timecode: at("08:00:00.25") }
  expect photo_file.capture_time(Fs.files["cards/A/1.JPG"]) == at("07:58:30.25")
}

test "a stand-in photo keeps any capture time" (
  date: time.Date,
  clock: time.TimeOfDay,
  micros: u8,
) {
  captured = date.at(clock) + 1us * Int(micros)
  expect photo_file.capture_time(stand_in_jpeg(captured)) == captured
}

test "photos from cameras with different clocks are filed by the slate's time" {
  shoot = start_morning([fast, slow])
  _ = fast.photograph("DCIM/1.JPG", at("09:00"))
  _ = fast.photograph("DCIM/2.JPG", at("10:00"))
  _ = slow.photograph("DCIM/1.JPG", at("10:00") - 1ms)
  _ = slow.photograph("DCIM/2.JPG", at("12:00"))
  originals = Fs.files

  report = shoot.file()
  expect report.clocks.offsets == Map.of_pairs([("A", -1h - 7s), ("B", 24h * 9000)])
  expect report.filed.map(item => "{item.photo} {item.filed_as.cut_last('_').0}") == [
    "A/DCIM/1.JPG 12/Anna/Dry/2027-01-07_09-00-00_A_1",
    "A/DCIM/2.JPG 12_13/Anna/Wet/2027-01-07_10-00-00_A_2",
    "B/DCIM/1.JPG 12/Anna/Dry/2027-01-07_09-59-59_B_1",
    "B/DCIM/2.JPG 12_13/Ben/Suit/2027-01-07_12-00-00_B_2",
  ]
  expect report.unmatched.map(item => item.photo) == ["A/slate.JPG", "B/slate.JPG"]
  expect copies_in("tree") == report.filed.map(item => item.filed_as).sorted()
  for item in report.filed {
    expect Fs.files["tree/{item.filed_as}"] == originals["cards/{item.photo}"]
  }

  expect originals.all((path, contents) => Fs.files[path] == contents)
}

// Each of these was taken when its camera's clock showed 09:15:02.25.
fn sample_photos() -> List<(Text, List<u8>)> {
  exif = samples.jpeg_segment(0xe1, concat(["Exif\0\0", samples.little_endian_exif()]))
  profile = samples.jpeg_segment(0xe2, List.filled(65_000, u8(7)))
  [
    ("JPG", concat([samples.hex("ffd8"), profile, profile, exif, samples.hex("ffd9")])),
    ("NEF", samples.big_endian_exif()),
    ("CR2", samples.little_endian_exif() + List.filled(200_000, u8(7))),
    ("DNG", samples.tiff_ep()),
    ("HEIC", samples.heic(brand: "heic")),
    ("HIF", samples.heic(brand: "heix")),
    ("heif", samples.heic(brand: "mif1")),
    ("misnamed", samples.heic()),
  ]
}

test "a photo in each format is filed, and can be the slate's photo" {
  (extension, contents) = each(sample_photos())
  photo = "A/DCIM/100CANON/IMG_0001.{extension}"
  Fs.write_file("cards/{photo}", contents)

  report =
    Shoot { slates: [Slate { photo, timecode: at("10:30") }], windows: morning_windows }.file()
  expect report.filed.map(item => (item.photo, item.placement))
    == [(photo, Placement { look: wet, captured: at("09:15:02.25"), corrected: at("10:30") })]
  expect report.filed[0].filed_as.ends_with(".{extension}")
  expect report.unmatched == [] and matches_tree(report)
}

test "whatever isn't filed is listed with its reason" {
  shoot = start_morning()
  _ = fast.photograph("both.JPG", at("11:00"))
  _ = fast.photograph("wrap.JPG", at("13:00"))
  _ = fast.photograph("locked.JPG", at("09:30"))
  _ = fast.photograph(".Trashes/deleted.JPG", at("09:30"))
  _ = slow.photograph("1.JPG", at("09:30"))
  Fs.write_file("cards/loose.JPG", stand_in_jpeg(at("09:30")))
  Fs.write_file("cards/A/clip.MOV", "a video")
  Fs.write_file("cards/A/cut.JPG", stand_in_jpeg(at("09:30"))[..40])
  file_details.chmod("cards/A/locked.JPG", 0)
  file_details.make_symlink("both.JPG", "cards/A/link.JPG")

  report = shoot.file()
  expect report.filed == [] and copies_in("tree") == []
  expect report.unmatched.map(item => (item.photo, item.reason)) == [
    ("A/.Trashes", :not_opened),
    ("A/both.JPG", :several_looks(at("11:00"), [wet, suit])),
    ("A/clip.MOV", :no_capture_time),
    ("A/cut.JPG", :no_capture_time),
    ("A/link.JPG", :not_opened),
    ("A/locked.JPG", :unreadable(:denied)),
    ("A/slate.JPG", :outside_windows(at("08:00"))),
    ("A/wrap.JPG", :outside_windows(at("13:00"))),
    ("B/1.JPG", :no_slate),
    ("loose.JPG", :no_slate),
  ]
}

test "wherever the tree is on a card, each original is reported, and no copy is" (
  files: [CardFile],
  place: FolderName,
) {
  shoot = start_morning()
  var originals = [shoot.slates[0].photo].list()
  for index, file in files { originals.push(file.write(index, top: "A/")) }

  for _ in 0..2 {
    report = shoot.file(tree: "cards/A/{place.text}")
    reported = report.filed.map(item => item.photo) + report.unmatched.map(item => item.photo)
    expect originals.all(path => reported.count(item => stands_for(item, path)) == 1)
    expect reported.all(item => originals.any(path => stands_for(item, path)))
  }
}

fn stands_for(item: Str, path: Str) -> Bool {
  item == path or (item.ends_with(FolderName.hidden.text) and path.starts_with("{item}/"))
}

test "only a disk that ignores case takes a copy for that of a camera spelled another way" {
  Fs.ignores_case = each(false, true)
  shoot = start_morning()
  _ = fast.photograph("1.JPG", at("09:30"))
  first = shoot.file().filed[0].filed_as
  io.rename("cards/A", "cards/moving")
  io.rename("cards/moving", "cards/a")

  report = shoot.with_slate("a/slate.JPG").file()
  expect reason_for(report, "a/1.JPG")
    == if Fs.ignores_case { none } else { :filed_elsewhere(first) }
  expect copies_in("tree") == [first]
}

test "filing again adds only the new photos" {
  shoot = shoot_morning()
  first = shoot.file()
  expect shoot.file() == first
  _ = fast.photograph("3.JPG", at("12:30"))
  later = shoot.file()
  expect later.filed.size == 5 and matches_tree(later)
}

test "filing again needs no room for the copies that are already there" {
  shoot = shoot_morning()
  first = shoot.file()
  Fs.free_bytes = 0
  expect shoot.file() == first
}

test "mending a mistyped slate doesn't file a photo a second time" {
  shoot = start_morning()
  _ = fast.photograph("1.JPG", at("09:30"))
  misfiled = shoot.with_slate_error(45m).file().filed[0].filed_as
  expect misfiled.starts_with("12_13/Anna/Wet/")

  expect reason_for(shoot.file(), "A/1.JPG") == :filed_elsewhere(misfiled)
  expect copies_in("tree") == [misfiled]

  io.remove("tree/12_13/Anna/Wet/{misfiled.cut_last('/').1 else ""}")
  report = shoot.file()
  expect report.filed[0].placement.look == dry and matches_tree(report)
}

test "a misfiled copy is reported even if its photo now fits no look" {
  shoot = start_morning()
  _ = fast.photograph("1.JPG", at("08:30"))
  misfiled = shoot.with_slate_error(45m).file().filed[0].filed_as
  expect reason_for(shoot.file(), "A/1.JPG") == :filed_elsewhere(misfiled)
  expect copies_in("tree") == [misfiled]
}

test "respelling a look in another case doesn't file a photo a second time" {
  shoot = shoot_morning()
  first = shoot.file()
  look = Look { ..dry, character: "ANNA" }

  report = shoot.with_only_look(look).file()
  expect matches_tree(first)
  expect reason_for(report, "A/1.JPG") == :filed_elsewhere(first.filed[0].filed_as)
}

test "renaming a photo in another case doesn't file it a second time" {
  shoot = shoot_morning()
  first = shoot.file()
  io.rename("cards/A/1.JPG", "cards/A/1.jpg")
  expect shoot.file().filed[0] == Filed { ..first.filed[0], photo: "A/1.jpg" }
  expect copies_in("tree").size == 4
}

test "a disk that ignores case may keep another spelling of a look's folder" {
  Fs.ignores_case = true
  io.make_folders("tree/12/ANNA")
  shoot = shoot_morning()
  expect shoot.file().filed.size == 4
  expect shoot.file().filed.size == 4 and copies_in("tree").size == 4
}

test "a tree inside the photo folder isn't read as photos" {
  shoot = shoot_morning()
  tree: Path = "cards/A/{each("filed", ".filed", "slate")}"
  first = shoot.file(tree: tree)
  expect shoot.file(tree: tree) == first
  expect shoot.file(tree: "cards") fails TreeIsPhotoFolder {}
}

test "an original that's in a tree inside the photo folder is still reported" {
  shoot = Shoot {
    slates: [fast.photograph_slate("100/slate.JPG", at("08:00"))],
    windows: morning_windows,
  }

  _ = fast.photograph("101/1.JPG", at("09:30"))
  report = shoot.file(tree: "cards/A/101")
  expect report.unmatched.map(item => item.photo) == ["A/100/slate.JPG", "A/101/1.JPG"]
  expect reason_for(report, "A/101/1.JPG") == :in_tree
}

test "a camera's folder is refused as the tree, since its photos would be in neither list" {
  var shoot = start_morning([slow])
  shoot.slates.push(fast.photograph_slate("DCIM/slate.JPG", at("08:00")))
  for camera in [fast, slow] { _ = camera.photograph("DCIM/1.JPG", at("09:30")) }
  originals = Fs.files

  expect shoot.file(tree: each("cards/A", "cards/A/DCIM")) fails TreeIsPhotoFolder {}
  expect Fs.files == originals
}

test "a look whose folder is in the photo folder is refused" {
  camera = StandInCamera { ..fast, name: "Anna", photo_folder: "shoot/12" }
  shoot = Shoot { ..start_morning([camera]), cards: "shoot/12" }
  _ = camera.photograph("1.JPG", at("09:30"))
  originals = Fs.files

  expect shoot.file(tree: "shoot") fails TreeIsPhotoFolder {}
  expect Fs.files == originals
}

// Anna's dry look has the folder 12/Anna/Dry.
test "wherever the photo folder is in the tree, it's refused or left as it was" {
  Fs.ignores_case = each(false, true)
  names_to_try = ["12", "Anna", "ANNA", "Dry", "cards"]
  parts = List.filled_by(each(1..=3), _ => each(names_to_try))
  camera = StandInCamera { ..fast, photo_folder: "shoot/{parts.join("/")}" }
  tree: Path = "shoot"
  cards = tree.inside(parts.join("/")) else panic("those are plain names")
  shoot = Shoot { ..start_morning([camera]), cards }
  _ = camera.photograph("1.JPG", at("09:30"))

  originals = grants.readable(cards).walk(_ => true).map(entry => entry.name)
  outcome = some(shoot.file(tree: tree)) catch TreeIsPhotoFolder(_) { none }
  expect grants.readable(cards).walk(_ => true).map(entry => entry.name) == originals
  if parts[0] != "12" or parts.has("cards") { expect outcome?.filed.size == 1 }
}

test "running out of time fails the call, and isn't blamed on a photo" {
  shoot = shoot_morning()
  entry = photo_folder.Entry { name: "A/1.JPG", ruled_out: none }
  cameras = photo_folder.read_clocks(grants.readable("cards"), shoot.slates)
  tree = grants.writable("tree")
  tree.make_folders(".")
  earlier = trees.EarlierCopies.find(tree.readable)
  var saved = trees.FiledCopies(), folders = trees.LookFolders()
  cards = grants.readable("cards")
  var times = Map<Text, Moment>()

  expect tasks.limit_waits(0s, () => {
    file_photo(
      cards,
      entry,
      cameras,
      Schedule(morning_windows),
      [],
      tree,
      earlier,
      edit saved,
      edit folders,
      edit times,
    )
  }) fails io.Error { reason: :canceled, .. }
}

test "running out of time isn't blamed on a choice" {
  _ = shoot_morning()
  cards = grants.readable("cards")
  choice = Choice { covers: :photo("A/1.JPG"), who: :look(dry) }
  expect tasks.limit_waits(0s, () => {
    photo_folder.check_choices(
      cards,
      [choice],
      [],
      Schedule(morning_windows),
      grants.readable("tree"),
    )
  }) fails io.Error { reason: :canceled, .. }
}

test "a copy that someone moved still counts, unless it's in a hidden folder such as the trash" {
  shoot = shoot_morning()
  first = shoot.file()
  tree = grants.writable("tree")
  moved = "picks/week 1/day 2/Anna/best/{names.last_in(first.filed[0].filed_as)}"
  tree.make_folders(moved.cut_last('/').0)
  tree.rename(first.filed[0].filed_as, moved)
  expect reason_for(shoot.file(), "A/1.JPG") == :filed_elsewhere(moved)

  tree.rename("picks", ".Trash")
  expect shoot.file() == first
}

type Step = photograph(Hour) | file(Call) | remove_first_copy | drop_first_time
type Steps = List<Step> where it.size <= 12

test "no series of calls gives a photo two copies, or changes a file" (steps: Steps, is_mac: Bool) {
  Fs.ignores_case = is_mac
  shoot = start_morning()
  var photos = [shoot.slates[0].photo].list()
  photos.push(fast.photograph("first.JPG", at("09:30")))
  for index, step in steps {
    match step {
      :photograph(hour) => photos.push(fast.photograph("{index}.JPG", at("08:30") + 1h * hour))
      :remove_first_copy => if copies_in("tree").first() is some(path) {
        grants.writable("tree").remove(path)
      }
      // An older version saved its copies with no time.
      :drop_first_time => if copies_in("tree").first() is some(path) {
        untimed = time_prefix.split(names.last_in(path)).1
        grants.writable("tree").rename(path, "{path.cut_last('/').0}/{untimed}")
      }
      :file(call) => {
        earlier = Fs.files
        report = call.applied_to(shoot).file()

        expect earlier.all((path, contents) => Fs.files[path] == contents)
        expect report.filed.size + report.unmatched.size == photos.size
        expect report.filed.all(is_in_tree)
        for photo in photos {
          has_copy = reason_for(report, photo) is none | some(:filed_elsewhere(_))
          expect folders_with_copy(photo).size == if has_copy { 1 } else { 0 }
        }
      }
    }
  }
}

// A disk allows no longer name.
type Word = Text where it.size <= 255

// Generated text seldom spells these.
const awkward_names: List<Text> = ["..", "../../up", "/", "a/b", `..\up`, " .. ", ".", "", "a\0b"]

fn expect_three_folders_and_a_copy(look: Look) {
  shoot = start_morning()
  _ = fast.photograph(`..\1.JPG`, at("09:30"))
  report = shoot.with_only_look(look).file(tree: "out/tree")

  parts = report.filed[0].filed_as.split('/').list()
  expect parts.size == 4 and not parts.has("..")
  made = grants.readable("out").walk(_ => true).map(entry => entry.name)
  expect made.filter(path => path != "tree/{trees.lock_file}")
    == List.filled_by(5, depth => (["tree"].list() + parts[..depth]).join("/"))
}

test "an awkward name makes just one folder, at its own level" {
  name = each(awkward_names)
  expect_three_folders_and_a_copy(
    each(Look { ..dry, scene: name }, Look { ..dry, character: name }, Look { ..dry, name })
  )
}

test "any look makes three folders and nothing else" (scene: Word, character: Word, name: Word) {
  expect_three_folders_and_a_copy(Look { scene, character, name })
}

test "a look whose folder can't be made fails the call" {
  shoot = shoot_morning()
  Fs.write_file("tree/12/Ben", "not a folder")
  look = Look { ..dry, character: each("Ben", "{"x".repeat(256)}") }
  expect shoot.with_only_look(look).file() fails io.Error { .. }
  expect copies_in("tree") == ["12/Ben"]
}

test "a look whose folder can't be made does no harm if it has no photos" {
  shoot = shoot_morning()
  Fs.write_file("tree/12/Ben", "not a folder")
  look = Look { ..dry, character: each("Ben", "{"x".repeat(256)}") }
  afternoon = Window { look, start: at("14:00"), end: at("15:00") }
  expect Shoot { ..shoot, windows: [afternoon] }.file().filed == []
}

// Few hours and looks, so that windows often touch and overlap, and photos land on their edges.
type Hour = Int where 0 <= it <= 5
type Nudge = Int where -1 <= it <= 1
data Setup { character: Hour, start: Hour, hours: Hour }
data Shot { on_first_camera: Bool, hour: Hour, nudge: Nudge }

// The model knows when each photo was really taken, and never sees a camera's clock.
test "any shoot is filed by its true times" (setups: [Setup], shots: [Shot], errors: (i32, i32)) {
  cameras = [
    StandInCamera { name: "A", clock_error: 1s * Int(errors.0) },
    StandInCamera { name: "B", clock_error: 1ms * Int(errors.1) },
  ]
  midnight = at("23:00") + 1h
  night = setups.map(setup => Window {
    look: Look { scene: "..", character: "a/{setup.character}", name: "Dry" },
    start: midnight + 1h * (setup.start - 2),
    end: midnight + 1h * (setup.start + setup.hours - 2),
  })

  var expected = Map<Text, Text>(), true_times = Map<Text, Moment>()
  for index, shot in shots {
    taken = midnight + 1h * (shot.hour - 2) + 1us * shot.nudge
    photo = cameras[if shot.on_first_camera { 0 } else { 1 }].photograph("{index}.JPG", taken)
    true_times[photo] = taken
    on_set = setups.filter(setup => {
      after_start = (shot.hour, shot.nudge) >= (setup.start, 0)
      after_start and (shot.hour, shot.nudge) < (setup.start + setup.hours, 0)
    })

    if Set.of(on_set.map(setup => setup.character)).keys() is [character] {
      expected[photo] = "_./a_{character}/Dry"
    }
  }

  report = Shoot { ..start_morning(cameras), windows: night }.file()
  expect Map.of(report.filed, item => (item.photo, "{item.filed_as.cut_last('/').0}")) == expected
  expect report.unmatched.size == shots.size + cameras.size - expected.size
  expect matches_tree(report)

  // Sorted by name, each look's folder is in shooting order.
  by_name = report.filed.sorted_by(item => item.filed_as)
  expect by_name
    .map(item => ("{expected[item.photo]}/", true_times[item.photo].seconds()))
    .is_sorted()
}
