import file_details
import sim
import tasks
import ./filer/names
import ./filer/photo_file
import ./filer/samples
import ./filer/time_prefix

with continuity

const day = ShootDay { date: time.Date { year: 2027, month: 1, day: 7 }, frame_rate: 24 }
const dry = Look { scene: "12", character: "Anna", name: "Dry" }
const wet = Look { scene: "12/13", character: "Anna", name: "Wet" }
const suit = Look { scene: "12/13", character: "Ben", name: "Suit" }

const fast = StandInCamera { name: "A", clock_error: 1h + 7s }
const slow = StandInCamera { name: "B", clock_error: -24h * 9000 }

fn at(clock: Str) -> Moment {
  day.at("{clock}:00:00") catch _ { panic("that's a time") }
}

fn todays_schedule() -> Schedule {
  Schedule([
    Window { look: dry, start: at("09:00"), end: at("10:00") },
    Window { look: wet, start: at("10:00"), end: at("12:00") },
    Window { look: suit, start: at("11:00"), end: at("13:00") },
  ])
}

fn slate(camera: StandInCamera) -> Slate { camera.photograph_slate("slate.JPG", at("08:00")) }

fn file_cards(slates: [Slate]) -> Report {
  file_photos(grants.readable("cards"), slates, todays_schedule(), grants.writable("tree"))
}

fn tree_files() -> List<Text> {
  paths = Fs.files.keys().filter_map(path => path.strip_prefix("tree/").map(rest => "{rest}"))
  paths.filter(path => path != trees.lock_file).sorted()
}

fn Report.reason_for(self, photo: Str) -> Reason? {
  (try @unmatched.first_where(item => item.photo == photo)).reason
}

test "a stand-in camera stamps its photos by its wrong clock" {
  camera = StandInCamera { name: "A", clock_error: -90s }
  slate = camera.photograph_slate("1.JPG", day.at("08:00:00:06"))
  expect slate == Slate { photo: "A/1.JPG", timecode: day.at("08:00:00:06") }
  expect photo_file.capture_time(Fs.files["cards/A/1.JPG"]) == day.at("07:58:30:06")
}

test "a stand-in photo keeps any capture time" (
  date: time.Date,
  clock: time.TimeOfDay,
  micros: u8,
) {
  captured = date.at(clock) + 1us * Int(micros)
  expect photo_file.capture_time(stand_in_jpeg(captured)) == captured
}

test "photos from cameras with different clocks are filed by the slate's time" {
  slates = [slate(fast), slate(slow)]
  _ = fast.photograph("DCIM/1.JPG", at("09:00"))
  _ = fast.photograph("DCIM/2.JPG", at("10:00"))
  _ = slow.photograph("DCIM/1.JPG", at("10:00") - 1ms)
  _ = slow.photograph("DCIM/2.JPG", at("12:00"))
  originals = Fs.files

  report = file_cards(slates)
  expect report.clocks.offsets == Map.of_pairs([("A", -1h - 7s), ("B", 24h * 9000)])
  expect report.filed.map(item => "{item.photo} {item.filed_as.cut_last('_').0}") == [
    "A/DCIM/1.JPG 12/Anna/Dry/2027-01-07_09-00-00_A_1",
    "A/DCIM/2.JPG 12_13/Anna/Wet/2027-01-07_10-00-00_A_2",
    "B/DCIM/1.JPG 12/Anna/Dry/2027-01-07_09-59-59_B_1",
    "B/DCIM/2.JPG 12_13/Ben/Suit/2027-01-07_12-00-00_B_2",
  ]
  expect report.unmatched.map(item => item.photo) == ["A/slate.JPG", "B/slate.JPG"]
  expect tree_files() == report.filed.map(item => item.filed_as).sorted()
  for item in report.filed {
    expect Fs.files["tree/{item.filed_as}"] == originals["cards/{item.photo}"]
  }

  expect originals.all((path, contents) => Fs.files[path] == contents)
}

// Each of these was taken when its camera's clock showed 09:15:02.25.
fn sample_photos() -> List<(Text, List<u8>)> {
  exif = samples.jpeg_segment(0xe1, concat(["Exif\0\0", samples.little_endian_exif()]))
  profile = samples.jpeg_segment(0xe2, List.filled(65_000, u8(7)))
  [
    ("JPG", concat([samples.hex("ffd8"), profile, profile, exif, samples.hex("ffd9")])),
    ("NEF", samples.big_endian_exif()),
    ("CR2", samples.little_endian_exif() + List.filled(200_000, u8(7))),
    ("DNG", samples.tiff_ep()),
    ("HEIC", samples.heic(brand: "heic")),
    ("HIF", samples.heic(brand: "heix")),
    ("heif", samples.heic(brand: "mif1")),
    ("misnamed", samples.heic()),
  ]
}

test "a photo in each format is filed, and can be the slate's photo" {
  (extension, contents) = each(sample_photos())
  photo = "A/DCIM/100CANON/IMG_0001.{extension}"
  Fs.write_file("cards/{photo}", contents)

  report = file_cards([Slate { photo, timecode: at("10:30") }])
  expect report.filed.map(item => (item.photo, item.placement))
    == [(photo, Placement { look: wet, captured: day.at("09:15:02:06"), corrected: at("10:30") })]
  expect report.filed[0].filed_as.ends_with(".{extension}")
  expect report.unmatched == [] and report.matches_tree()
}

test "whatever isn't filed is listed with its reason" {
  slates = [slate(fast)]
  _ = fast.photograph("both.JPG", at("11:00"))
  _ = fast.photograph("wrap.JPG", at("13:00"))
  _ = fast.photograph("locked.JPG", at("09:30"))
  _ = fast.photograph(".Trashes/deleted.JPG", at("09:30"))
  _ = slow.photograph("1.JPG", at("09:30"))
  Fs.write_file("cards/loose.JPG", stand_in_jpeg(at("09:30")))
  Fs.write_file("cards/A/clip.MOV", "a video")
  Fs.write_file("cards/A/cut.JPG", stand_in_jpeg(at("09:30"))[..40])
  file_details.chmod("cards/A/locked.JPG", 0)
  file_details.make_symlink("both.JPG", "cards/A/link.JPG")

  report = file_cards(slates)
  expect report.filed == [] and tree_files() == []
  expect report.unmatched.map(item => (item.photo, item.reason)) == [
    ("A/.Trashes", :not_opened),
    ("A/both.JPG", :several_looks(at("11:00"), [wet, suit])),
    ("A/clip.MOV", :no_capture_time),
    ("A/cut.JPG", :no_capture_time),
    ("A/link.JPG", :not_opened),
    ("A/locked.JPG", :unreadable(:denied)),
    ("A/slate.JPG", :outside_windows(at("08:00"))),
    ("A/wrap.JPG", :outside_windows(at("13:00"))),
    ("B/1.JPG", :no_slate),
    ("loose.JPG", :no_slate),
  ]
}

test "a card is read as cameras lay it out, with its hidden files" {
  slates = [fast.photograph_slate("DCIM/100CANON/IMG_0001.JPG", at("08:00"))]
  deep = fast.photograph("{"backup/".repeat(40)}IMG_0003.JPG", at("09:30"))
  _ = fast.photograph("DCIM/100CANON/IMG_0002.JPG", at("09:30"))
  _ = fast.photograph("DCIM/100CANON/.IMG_0004.JPG", at("09:30"))
  Fs.write_file("cards/A/DCIM/100CANON/._IMG_0002.JPG", "a Mac's notes")
  Fs.write_file("cards/.DS_Store", "")
  io.make_folders("cards/A/MISC")

  report = file_cards(slates)
  expect report.filed.map(item => item.photo)
    == ["A/DCIM/100CANON/.IMG_0004.JPG", "A/DCIM/100CANON/IMG_0002.JPG", deep]
  expect report.unmatched.map(item => (item.photo, item.reason)) == [
    (".DS_Store", :no_capture_time),
    ("A/DCIM/100CANON/._IMG_0002.JPG", :no_capture_time),
    ("A/DCIM/100CANON/IMG_0001.JPG", :outside_windows(at("08:00"))),
  ]
  expect report.matches_tree()
}

table FolderName | text: Str {
  camera         | "A"
  other          | "B"
  dcim           | "DCIM"
  odd            | `día 2: a\b.JPG`
  like_tree      | "tree"
  hidden         | ".Trashes"
}

type Folders = List<FolderName> where it.size <= 6
data CardFile { folders: Folders, is_hidden: Bool, is_photo: Bool }

// Puts this file in `cards/{top}`, and returns its path in the photo folder.
fn CardFile.write(self, index: Int, top: Str = "") -> Text {
  name = "{if @is_hidden { "." } else { "" }}{index}.JPG"
  path = top + (@folders.map(folder => folder.text) + [name]).join("/")
  photo = stand_in_jpeg(at("09:30") + fast.clock_error)
  Fs.write_file("cards/{path}", if @is_photo { photo } else { [] })
  path
}

test "every file in any layout is filed or listed, or its hidden folder is" (files: [CardFile]) {
  slates = [slate(fast)]
  var filed = Set<Text>(), unmatched = Set.of([slates[0].photo])
  for index, file in files {
    folders = file.folders.map(folder => folder.text)
    path = file.write(index)
    if file.folders.find(:hidden) is some(depth) {
      unmatched.add(folders[..=depth].join("/"))
    } else if file.is_photo and file.folders.first() == :camera {
      filed.add(path)
    } else {
      unmatched.add(path)
    }
  }

  report = file_cards(slates)
  expect report.filed.map(item => item.photo) == filed.keys().sorted()
  expect report.unmatched.map(item => item.photo) == unmatched.keys().sorted()
  expect report.matches_tree()
}

test "wherever the tree is on a card, each original is reported, and no copy is" (
  files: [CardFile],
  place: FolderName,
) {
  slates = [slate(fast)]
  var originals = [slates[0].photo].list()
  for index, file in files { originals.push(file.write(index, top: "A/")) }

  tree = grants.writable("cards/A/{place.text}")
  for _ in 0..2 {
    report = file_photos(grants.readable("cards"), slates, todays_schedule(), tree)
    reported = report.filed.map(item => item.photo) + report.unmatched.map(item => item.photo)
    expect originals.all(path => reported.count(item => stands_for(item, path)) == 1)
    expect reported.all(item => originals.any(path => stands_for(item, path)))
  }
}

fn stands_for(item: Str, path: Str) -> Bool {
  item == path or (item.ends_with(FolderName.hidden.text) and path.starts_with("{item}/"))
}

test "a missing photo folder is a failure, and not an empty shoot" {
  expect file_cards([]) fails io.Error { reason: :missing, .. }
  expect not Fs.is_folder("tree")
}

test "photos that a camera gave the same name are both filed" {
  slates = [slate(fast)]
  for folder in ["100", "101"] { _ = fast.photograph("{folder}/1.JPG", at("09:30")) }
  expect file_cards(slates).filed.size == 2 and tree_files().size == 2
}

test "photos with the same name that differ only in their last byte are both filed" {
  slates = [slate(fast)]
  start = stand_in_jpeg(at("09:30") + fast.clock_error) + List.filled(200_000, u8(0))
  for folder in ["100", "101"] {
    Fs.write_file("cards/A/{folder}/1.JPG", concat([start, folder]))
  }

  report = file_cards(slates)
  expect report.filed.size == 2 and report.matches_tree()
}

test "a card that was unloaded twice gets one copy of each photo" {
  slates = [slate(fast)]
  photo = fast.photograph("DCIM/1.JPG", at("09:30"))
  Fs.write_file("cards/A/again/DCIM/1.JPG", Fs.files["cards/{photo}"])
  report = file_cards(slates)
  expect report.filed.size == 2 and report.filed.all(is_in_tree) and tree_files().size == 1
}

test "identical files whose names differ only in case share the first one's copy" {
  Fs.ignores_case = each(false, true)
  slates = [slate(fast)]
  photo = fast.photograph("DCIM/img.JPG", at("09:30"))
  Fs.write_file("cards/A/again/IMG.jpg", Fs.files["cards/{photo}"])

  report = file_cards(slates)
  [only] = tree_files() else panic("they get one copy")
  expect only.contains("A_img_") and only.ends_with(".JPG")
  expect report.filed.map(item => item.filed_as) == [only, only]
  expect file_cards(slates) == report

  // A file that comes later finds that copy, though it's now the first by path.
  Fs.write_file("cards/A/Backup/Img.Jpg", Fs.files["cards/{photo}"])
  expect file_cards(slates).filed.map(item => item.filed_as) == [only, only, only]
  expect tree_files() == [only]
}

test "a taken path holds back each of the identical files that share it" {
  slates = [slate(fast)]
  photo = fast.photograph("1.JPG", at("09:30"))
  Fs.write_file("cards/A/again/1.jpg", Fs.files["cards/{photo}"])
  taken = file_cards(slates).filed[0].filed_as
  tree = grants.writable("tree")
  tree.remove(taken)
  if each(true, false) { tree.make_folders(taken) } else { Fs.write_file("tree/{taken}", "edited") }

  files = Fs.files
  report = file_cards(slates)
  expect report.reason_for(each(photo, "A/again/1.jpg")) == :path_taken(taken)
  expect Fs.files == files
}

test "only a disk that ignores case takes a copy for that of a camera spelled another way" {
  Fs.ignores_case = each(false, true)
  right = slate(fast)
  _ = fast.photograph("1.JPG", at("09:30"))
  first = file_cards([right]).filed[0].filed_as
  io.rename("cards/A", "cards/moving")
  io.rename("cards/moving", "cards/a")

  report = file_cards([Slate { ..right, photo: "a/slate.JPG" }])
  expect report.reason_for("a/1.JPG")
    == if Fs.ignores_case { none } else { :filed_elsewhere(first) }
  expect tree_files() == [first]
}

test "a bad slate is refused before anything is filed" {
  good = slate(fast)
  _ = fast.photograph("1.JPG", at("09:30"))
  Fs.write_file("cards/B/notes.txt", "no photo")
  expect file_cards([
    good,
    Slate { ..good, photo: "B/notes.txt" },
  ]) fails InvalidSlate.no_capture_time("B/notes.txt")
  expect file_cards([good, good]) fails InvalidSlate.second_for_camera("A/slate.JPG")
  expect file_cards([good, Slate { ..good, photo: "B/1.JPG" }]) fails io.Error {
    reason: :missing,
    ..,
  }

  expect file_cards([Slate { ..good, photo: "../A/1.JPG" }]) fails io.Error { reason: :invalid, .. }
  expect tree_files() == []
}

test "a slate that's a link to another camera's photo is refused" {
  slates = shoot_morning()
  file_details.make_symlink("../B/slate.JPG", "cards/A/link.JPG")
  expect file_cards([Slate { ..slates[0], photo: "A/link.JPG" }]) fails InvalidSlate.not_listed(_)
}

test "a slate that spells its camera in another case is refused, though the disk finds it" {
  Fs.ignores_case = true
  slates = shoot_morning()
  expect file_cards([Slate { ..slates[0], photo: "a/slate.JPG" }]) fails InvalidSlate.not_listed(_)
  expect not Fs.is_folder("tree")
}

test "the rest of a slate's path may be in any case that the disk finds" {
  Fs.ignores_case = true
  slates = shoot_morning()
  expect file_cards([Slate { ..slates[0], photo: "A/SLATE.jpg" }]).filed.size == 2
}

test "a camera folder that can't be listed is a failure, and not an empty card" {
  slates = [slate(fast)]
  _ = slow.photograph("1.JPG", at("09:30"))
  file_details.chmod("cards/B", 0)
  expect file_cards(slates) fails io.Error { reason: :denied, .. }
}

// A damaged card can name a file in a folder, and then say that it's missing when it's looked up.
// A listing with each file's details then leaves it out, as the next call's will.
fn damage_card(lost: Str) {
  skipped = Fs.list_with_stat.calls.size
  _ = grants.readable("cards").walk(folder => not names.is_hidden(folder))
  for call in Fs.list_with_stat.calls[skipped..] {
    :ok(entries) = call.result else panic("the card can be listed")
    Fs.list_with_stat.answer_next(:ok(entries.filter(entry => entry.name != names.last_in(lost))))
  }
}

test "a photo that a damaged card can't look up is still reported" {
  slates = [slate(fast)]
  lost = fast.photograph("DCIM/1.JPG", at("09:30"))
  kept = fast.photograph("DCIM/2.JPG", at("09:30"))
  damage_card(lost)

  report = file_cards(slates)
  expect report.filed.map(item => item.photo) == [kept]
  expect report.reason_for(lost) == :unreadable(:missing)
}

// A card may answer one lookup and fail the next.
test "a slate or a choice whose photo is lost only from the listing is refused for that" {
  slates = shoot_morning()
  choice = Choice { covers: :photo("A/1.JPG"), who: :look(dry) }
  if each(true, false) {
    damage_card("A/1.JPG")
    expect file_photos(
      grants.readable("cards"),
      slates,
      todays_schedule(),
      grants.writable("tree"),
      [choice],
    ) fails InvalidChoice { choice, problem: :unreadable("A/1.JPG", :missing) }
  } else {
    damage_card("A/slate.JPG")
    expect file_cards(slates) fails io.Error { path: "A/slate.JPG", reason: :missing, .. }
  }
}

test "in any layout, losing a file changes just its own line of the report" (
  lost: CardFile,
  others: [CardFile],
) {
  slates = [slate(fast)]
  for index, file in others { _ = file.write(index) }
  path = lost.write(others.size)
  healthy = file_cards(slates)
  damage_card(path)

  report = file_cards(slates)
  expect report.filed == healthy.filed.filter(item => item.photo != path)
  var unmatched = healthy.unmatched.filter(item => item.photo != path)
  if not lost.folders.has(:hidden) {
    unmatched.push(Unmatched { photo: path, reason: :unreadable(:missing) })
  }

  expect report.unmatched == unmatched.sorted_by(item => item.photo)
}

// `depth` picks one of the names in this file's path, which may be a folder's.
data Damage { file: CardFile, depth: u8 }

test "whichever names can't be looked up, each is listed, and all else is as on a sound card" (
  damages: [Damage],
  others: [CardFile],
  has_choice: Bool,
) {
  slates = [slate(fast)]
  for index, file in others { _ = file.write(index) }
  var damaged = Set<Text>()
  for index, damage in damages {
    parts = damage.file.write(others.size + index).split('/').list()
    damaged.add(parts[..=Int(damage.depth) % parts.size].join("/"))
  }

  _ = damaged.swap_remove("A")  // The slate is in it.
  cards = grants.readable("cards")
  choices: List<Choice> = if has_choice {
    [Choice { covers: :camera("A"), who: :look(dry) }]
  } else {
    []
  }

  sound = file_photos(cards, slates, todays_schedule(), grants.writable(".sound"), choices)

  Fs.denied = damaged.map(path => "cards/{path}")
  tree = grants.writable(each("tree", ".", "cards/A/filed"))
  report = file_photos(cards, slates, todays_schedule(), tree, choices)

  expect report.filed == sound.filed.filter(item => not is_within(item.photo, damaged))
  seen = damaged.filter(path => {
    folder = path.cut_last('/').0
    not path.contains("/")
      or not (is_within(folder, damaged) or folder.contains(FolderName.hidden.text))
  })

  unmatched = sound.unmatched.filter(item => not is_within(item.photo, damaged))
    + seen.keys().map(photo => Unmatched { photo, reason: :unreadable(:denied) })
  expect report.unmatched == unmatched.sorted_by(item => item.photo)
}

fn is_within(path: Str, places: Set<Text>) -> Bool {
  places.any(place => "{path}/".starts_with("{place}/"))
}

// Two cameras each take a photo of two looks.
fn shoot_morning() -> List<Slate> {
  for camera in [fast, slow] {
    _ = camera.photograph("1.JPG", at("09:30"))
    _ = camera.photograph("2.JPG", at("10:30"))
  }

  [slate(fast), slate(slow)]
}

fn Report.matches_tree(self) -> Bool {
  tree_files() == @filed.map(item => item.filed_as).sorted()
    and @filed.all(item => Fs.files["tree/{item.filed_as}"] == Fs.files["cards/{item.photo}"])
}

fn is_in_tree(item: Filed) -> Bool {
  grants.readable("tree").read(item.filed_as) == Fs.files["cards/{item.photo}"]
}

test "filing again adds only the new photos" {
  slates = shoot_morning()
  first = file_cards(slates)
  expect file_cards(slates) == first
  _ = fast.photograph("3.JPG", at("12:30"))
  later = file_cards(slates)
  expect later.filed.size == 5 and later.matches_tree()
}

test "filing again needs no room for the copies that are already there" {
  slates = shoot_morning()
  first = file_cards(slates)
  Fs.free_bytes = 0
  expect file_cards(slates) == first
}

test "mending a mistyped slate doesn't file a photo a second time" {
  right = slate(fast)
  _ = fast.photograph("1.JPG", at("09:30"))
  misfiled = file_cards([Slate { ..right, timecode: at("08:45") }]).filed[0].filed_as
  expect misfiled.starts_with("12_13/Anna/Wet/")

  expect file_cards([right]).reason_for("A/1.JPG") == :filed_elsewhere(misfiled)
  expect tree_files() == [misfiled]

  io.remove("tree/12_13/Anna/Wet/{misfiled.cut_last('/').1 else ""}")
  report = file_cards([right])
  expect report.filed[0].placement.look == dry and report.matches_tree()
}

test "a misfiled copy is reported even if its photo now fits no look" {
  right = slate(fast)
  _ = fast.photograph("1.JPG", at("08:30"))
  misfiled = file_cards([Slate { ..right, timecode: at("08:45") }]).filed[0].filed_as
  expect file_cards([right]).reason_for("A/1.JPG") == :filed_elsewhere(misfiled)
  expect tree_files() == [misfiled]
}

type Obstacle = folder | dangling_link | link_to_a_file

test "a photo whose copy's path is taken isn't filed until that's cleared" {
  slates = shoot_morning()
  first = file_cards(slates)
  taken = first.filed[0].filed_as
  path: Path = "tree/12/Anna/Dry/{names.last_in(taken)}"
  io.remove(path)
  match each(Obstacle.all) {
    :folder => io.make_folders(path)
    :dangling_link => file_details.make_symlink("gone.JPG", path)
    :link_to_a_file => file_details.make_symlink("../../../../cards/B/1.JPG", path)
  }

  obstacle = grants.readable("tree").stat(taken)
  report = file_cards(slates)
  expect report.filed == first.filed[1..] and report.matches_tree()
  expect report.reason_for("A/1.JPG") == :path_taken(taken)
  expect grants.readable("tree").stat(taken) == obstacle

  io.remove(path)
  expect file_cards(slates) == first and first.matches_tree()
}

// A tree that's being moved to another drive is left like this if the cable is pulled.
test "a copy that's empty or cut short isn't reported as filed" {
  slates = shoot_morning()
  first = file_cards(slates)
  taken = first.filed[0].filed_as
  remains = copy Fs.files["cards/A/1.JPG"][..each(0, 100)]
  Fs.write_file("tree/{taken}", remains)

  report = file_cards(slates)
  expect report.filed == first.filed[1..]
  expect report.reason_for("A/1.JPG") == :path_taken(taken)
  expect Fs.files["tree/{taken}"] == remains
}

test "respelling a look in another case doesn't file a photo a second time" {
  slates = shoot_morning()
  first = file_cards(slates)
  look = Look { ..dry, character: "ANNA" }
  respelled = Schedule([Window { look, start: at("09:00"), end: at("10:00") }])

  report = file_photos(grants.readable("cards"), slates, respelled, grants.writable("tree"))
  expect first.matches_tree()
  expect report.reason_for("A/1.JPG") == :filed_elsewhere(first.filed[0].filed_as)
}

test "renaming a photo in another case doesn't file it a second time" {
  slates = shoot_morning()
  first = file_cards(slates)
  io.rename("cards/A/1.JPG", "cards/A/1.jpg")
  expect file_cards(slates).filed[0] == Filed { ..first.filed[0], photo: "A/1.jpg" }
  expect tree_files().size == 4
}

test "a disk that ignores case may keep another spelling of a look's folder" {
  Fs.ignores_case = true
  io.make_folders("tree/12/ANNA")
  slates = shoot_morning()
  expect file_cards(slates).filed.size == 4
  expect file_cards(slates).filed.size == 4 and tree_files().size == 4
}

test "a tree inside the photo folder isn't read as photos" {
  slates = shoot_morning()
  cards = grants.readable("cards")
  name = each("filed", ".filed", "slate")
  tree = grants.writable("cards/A/{name}")
  first = file_photos(cards, slates, todays_schedule(), tree)
  expect file_photos(cards, slates, todays_schedule(), tree) == first
  expect file_photos(
    cards,
    slates,
    todays_schedule(),
    grants.writable("cards"),
  ) fails TreeIsPhotoFolder {}
}

test "an original that's in a tree inside the photo folder is still reported" {
  slates = [fast.photograph_slate("100/slate.JPG", at("08:00"))]
  _ = fast.photograph("101/1.JPG", at("09:30"))
  tree = grants.writable("cards/A/101")
  report = file_photos(grants.readable("cards"), slates, todays_schedule(), tree)
  expect report.unmatched.map(item => item.photo) == ["A/100/slate.JPG", "A/101/1.JPG"]
  expect report.reason_for("A/101/1.JPG") == :in_tree
}

test "a camera's folder is refused as the tree, since its photos would be in neither list" {
  slates = [slate(slow), fast.photograph_slate("DCIM/slate.JPG", at("08:00"))]
  for camera in [fast, slow] { _ = camera.photograph("DCIM/1.JPG", at("09:30")) }
  originals = Fs.files

  cards = grants.readable("cards")
  tree = if each(true, false) {
    grants.writable("cards/A")
  } else {
    grants.writable("cards/A/DCIM")
  }

  expect file_photos(cards, slates, todays_schedule(), tree) fails TreeIsPhotoFolder {}
  expect Fs.files == originals
}

test "a look whose folder is in the photo folder is refused" {
  camera = StandInCamera { ..fast, name: "Anna", photo_folder: "shoot/12" }
  slates = [slate(camera)]
  _ = camera.photograph("1.JPG", at("09:30"))
  originals = Fs.files

  cards = grants.readable("shoot/12")
  tree = grants.writable("shoot")
  expect file_photos(cards, slates, todays_schedule(), tree) fails TreeIsPhotoFolder {}
  expect Fs.files == originals
}

// Anna's dry look has the folder 12/Anna/Dry.
test "wherever the photo folder is in the tree, it's refused or left as it was" {
  Fs.ignores_case = each(false, true)
  names_to_try = ["12", "Anna", "ANNA", "Dry", "cards"]
  parts = List.filled_by(each(1..=3), _ => each(names_to_try))
  camera = StandInCamera { ..fast, photo_folder: "shoot/{parts.join("/")}" }
  slates = [slate(camera)]
  _ = camera.photograph("1.JPG", at("09:30"))

  shoot: Path = "shoot"
  cards = grants.readable(shoot.inside(parts.join("/")) else panic("those are plain names"))
  originals = cards.walk(_ => true).map(entry => entry.name)
  outcome = some(
    file_photos(cards, slates, todays_schedule(), grants.writable(shoot))
  ) catch TreeIsPhotoFolder(_) {
    none
  }

  expect cards.walk(_ => true).map(entry => entry.name) == originals
  if parts[0] != "12" or parts.has("cards") { expect outcome?.filed.size == 1 }
}

// The call that finds the other at work gives way.
test "two calls at once file each photo once" {
  slates = shoot_morning()
  outcomes = simulate(only: [], () => tasks.map_index(2, _ => {
    some(file_cards(slates)) catch io.Error { reason: :busy, .. } { none }
  }))

  reports = outcomes.filter_map(outcome => outcome)
  expect not reports.is_empty()
  expect reports.all(report => report.filed.size == 4 and report.matches_tree())
}

test "two calls at once with different schedules don't both file a photo" {
  slates = [slate(fast)]
  _ = fast.photograph("1.JPG", at("09:30"))
  looks = [dry, wet]
  _ = simulate(only: [], () => tasks.map_index(2, index => {
    schedule = Schedule([Window { look: looks[index], start: at("09:00"), end: at("10:00") }])
    some(
      file_photos(grants.readable("cards"), slates, schedule, grants.writable("tree"))
    ) catch io.Error { reason: :busy, .. } {
      none
    }
  }))

  expect tree_files().size == 1
}

test "after any failure or crash, another call finishes the job for good" {
  slates = shoot_morning()
  simulate(() => sim.with_crashes(() => {
    _ = file_cards(slates) catch _ { return }
  }))

  report = file_cards(slates)
  Disk.restart(Sim.below(9))
  expect report.filed.size == 4 and report.matches_tree()
}

test "a report that's returned despite faults is true, even after a power cut" {
  slates = shoot_morning()
  outcome = simulate(() => sim.with_crashes(() => {
    some(file_cards(slates)) catch io.Error(_) { none }
  }))

  before_cut = Fs.files
  Disk.restart(Sim.below(9))
  report = outcome else return
  expect report.filed.size + report.unmatched.size == 6
  expect report.filed.all(is_in_tree)
  expect report.unmatched.all(item => match item.reason {
    :outside_windows(_) | :unreadable(_) => true
    // A fault can keep a call from reading the copy that an earlier one saved before it crashed.
    :path_taken(path) => before_cut.get("tree/{path}") == Fs.files["cards/{item.photo}"]
    else => false
  })
}

test "a copy that's found in place is made durable before it's reported" {
  slates = shoot_morning()
  first = file_cards(slates)

  // A call that was killed at the wrong moment leaves a copy whose name isn't yet on the disk.
  tree = grants.writable("tree")
  tree.rename(first.filed[0].filed_as, "12/Anna/Dry/saving")
  tree.rename("12/Anna/Dry/saving", first.filed[0].filed_as, durable: false)

  expect file_cards(slates) == first
  Disk.restart(each(0..9))
  expect first.matches_tree()
}

test "running out of time fails the call, and isn't blamed on a photo" {
  slates = shoot_morning()
  entry = photo_folder.Entry { name: "A/1.JPG", ruled_out: none }
  cameras = photo_folder.read_clocks(grants.readable("cards"), slates)
  tree = grants.writable("tree")
  tree.make_folders(".")
  earlier = trees.EarlierCopies.find(tree.readable)
  var saved = trees.FiledCopies(), folders = trees.LookFolders()
  cards = grants.readable("cards")
  var times = Map<Text, Moment>()

  expect tasks.limit_waits(0s, () => {
    file_photo(
      cards,
      entry,
      cameras,
      todays_schedule(),
      [],
      tree,
      earlier,
      edit saved,
      edit folders,
      edit times,
    )
  }) fails io.Error { reason: :canceled, .. }
}

test "running out of time isn't blamed on a choice" {
  _ = shoot_morning()
  cards = grants.readable("cards")
  choice = Choice { covers: :photo("A/1.JPG"), who: :look(dry) }
  expect tasks.limit_waits(0s, () => {
    photo_folder.check_choices(cards, [choice], [], todays_schedule(), grants.readable("tree"))
  }) fails io.Error { reason: :canceled, .. }
}

test "a copy that someone moved still counts, unless it's in a hidden folder such as the trash" {
  slates = shoot_morning()
  first = file_cards(slates)
  tree = grants.writable("tree")
  moved = "picks/week 1/day 2/Anna/best/{names.last_in(first.filed[0].filed_as)}"
  tree.make_folders(moved.cut_last('/').0)
  tree.rename(first.filed[0].filed_as, moved)
  expect file_cards(slates).reason_for("A/1.JPG") == :filed_elsewhere(moved)

  tree.rename("picks", ".Trash")
  expect file_cards(slates) == first
}

// A call's slate may be out by an hour or a minute, and its schedule may spell Anna's name either
// way.
data Call { hours_out: Nudge, minutes_out: Nudge, is_respelled: Bool }

fn Call.make(self, right: Slate) -> Report {
  character = if @is_respelled { "ANNA" } else { "Anna" }
  schedule = Schedule([
    Window { look: Look { ..dry, character }, start: at("09:00"), end: at("10:00") },
    Window { look: Look { ..wet, character }, start: at("10:00"), end: at("12:00") },
  ])
  slates = [Slate { ..right, timecode: right.timecode + 1h * @hours_out + 1m * @minutes_out }]
  file_photos(grants.readable("cards"), slates, schedule, grants.writable("tree"))
}

fn copies_of(photo: Str) -> Int {
  tree_files().count(path => Fs.files["tree/{path}"] == Fs.files["cards/{photo}"])
}

type Step = photograph(Hour) | file(Call) | remove_first_copy | drop_first_time
type Steps = List<Step> where it.size <= 12

test "no series of calls gives a photo two copies, or changes a file" (steps: Steps, is_mac: Bool) {
  Fs.ignores_case = is_mac
  right = slate(fast)
  var photos = [right.photo].list()
  photos.push(fast.photograph("first.JPG", at("09:30")))
  for index, step in steps {
    match step {
      :photograph(hour) => photos.push(fast.photograph("{index}.JPG", at("08:30") + 1h * hour))
      :remove_first_copy => if tree_files().first() is some(path) {
        grants.writable("tree").remove(path)
      }
      // An older version saved its copies with no time.
      :drop_first_time => if tree_files().first() is some(path) {
        untimed = time_prefix.split(names.last_in(path)).1
        grants.writable("tree").rename(path, "{path.cut_last('/').0}/{untimed}")
      }
      :file(call) => {
        earlier = Fs.files
        report = call.make(right)

        expect earlier.all((path, contents) => Fs.files[path] == contents)
        expect report.filed.size + report.unmatched.size == photos.size
        expect report.filed.all(is_in_tree)
        for photo in photos {
          has_copy = report.reason_for(photo) is none | some(:filed_elsewhere(_))
          expect copies_of(photo) == if has_copy { 1 } else { 0 }
        }
      }
    }
  }
}

type Calls = List<Call> where 2 <= it.size <= 3

test "of any calls at once, one gets through, and no photo gets two copies" (calls: Calls) {
  right = slate(fast)
  photos = [fast.photograph("1.JPG", at("09:30")), fast.photograph("2.JPG", at("10:30"))]
  outcomes = simulate(only: [], () => tasks.map_index(calls.size, index => {
    some(calls[index].make(right)) catch io.Error { reason: :busy, .. } { none }
  }))

  reports = outcomes.filter_map(outcome => outcome)
  expect not reports.is_empty() and reports.all(report => report.filed.all(is_in_tree))
  for photo in photos {
    is_filed = reports.any(report => report.reason_for(photo) is none)
    expect copies_of(photo) == if is_filed { 1 } else { 0 }
  }
}

// A disk allows no longer name.
type Word = Text where it.size <= 255

// Generated text seldom spells these.
const awkward_names: List<Text> = ["..", "../../up", "/", "a/b", `..\up`, " .. ", ".", "", "a\0b"]

fn expect_three_folders_and_a_copy(look: Look) {
  slates = [slate(fast)]
  _ = fast.photograph(`..\1.JPG`, at("09:30"))
  schedule = Schedule([Window { look, start: at("09:00"), end: at("10:00") }])
  report = file_photos(grants.readable("cards"), slates, schedule, grants.writable("out/tree"))

  parts = report.filed[0].filed_as.split('/').list()
  expect parts.size == 4 and not parts.has("..")
  made = grants.readable("out").walk(_ => true).map(entry => entry.name)
  expect made.filter(path => path != "tree/{trees.lock_file}")
    == List.filled_by(5, depth => (["tree"].list() + parts[..depth]).join("/"))
}

test "an awkward name makes just one folder, at its own level" {
  name = each(awkward_names)
  expect_three_folders_and_a_copy(
    each(Look { ..dry, scene: name }, Look { ..dry, character: name }, Look { ..dry, name })
  )
}

test "any look makes three folders and nothing else" (scene: Word, character: Word, name: Word) {
  expect_three_folders_and_a_copy(Look { scene, character, name })
}

test "a look whose folder can't be made fails the call" {
  slates = shoot_morning()
  Fs.write_file("tree/12/Ben", "not a folder")
  look = Look { ..dry, character: each("Ben", "{"x".repeat(256)}") }
  schedule = Schedule([Window { look, start: at("09:00"), end: at("10:00") }])
  tree = grants.writable("tree")
  expect file_photos(grants.readable("cards"), slates, schedule, tree) fails io.Error { .. }
  expect tree_files() == ["12/Ben"]
}

test "a look whose folder can't be made does no harm if it has no photos" {
  slates = shoot_morning()
  Fs.write_file("tree/12/Ben", "not a folder")
  look = Look { ..dry, character: each("Ben", "{"x".repeat(256)}") }
  schedule = Schedule([Window { look, start: at("14:00"), end: at("15:00") }])
  expect file_photos(grants.readable("cards"), slates, schedule, grants.writable("tree")).filed
    == []
}

// Few hours and looks, so that windows often touch and overlap, and photos land on their edges.
type Hour = Int where 0 <= it <= 5
type Nudge = Int where -1 <= it <= 1
data Setup { character: Hour, start: Hour, hours: Hour }
data Shot { on_first_camera: Bool, hour: Hour, nudge: Nudge }

// The model knows when each photo was really taken, and never sees a camera's clock.
test "any shoot is filed by its true times" (setups: [Setup], shots: [Shot], errors: (i32, i32)) {
  cameras = [
    StandInCamera { name: "A", clock_error: 1s * Int(errors.0) },
    StandInCamera { name: "B", clock_error: 1ms * Int(errors.1) },
  ]
  midnight = at("23:00") + 1h
  windows = setups.map(setup => Window {
    look: Look { scene: "..", character: "a/{setup.character}", name: "Dry" },
    start: midnight + 1h * (setup.start - 2),
    end: midnight + 1h * (setup.start + setup.hours - 2),
  })

  var expected = Map<Text, Text>(), true_times = Map<Text, Moment>()
  for index, shot in shots {
    taken = midnight + 1h * (shot.hour - 2) + 1us * shot.nudge
    photo = cameras[if shot.on_first_camera { 0 } else { 1 }].photograph("{index}.JPG", taken)
    true_times[photo] = taken
    on_set = setups.filter(setup => {
      after_start = (shot.hour, shot.nudge) >= (setup.start, 0)
      after_start and (shot.hour, shot.nudge) < (setup.start + setup.hours, 0)
    })

    if Set.of(on_set.map(setup => setup.character)).keys() is [character] {
      expected[photo] = "_./a_{character}/Dry"
    }
  }

  slates = cameras.map(camera => slate(camera))
  report = file_photos(grants.readable("cards"), slates, Schedule(windows), grants.writable("tree"))
  expect Map.of(report.filed, item => (item.photo, "{item.filed_as.cut_last('/').0}")) == expected
  expect report.unmatched.size == shots.size + slates.size - expected.size
  expect report.matches_tree()

  // Sorted by name, each look's folder is in shooting order.
  by_name = report.filed.sorted_by(item => item.filed_as)
  expect by_name
    .map(item => ("{expected[item.photo]}/", true_times[item.photo].seconds()))
    .is_sorted()
}
