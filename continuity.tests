// The main job from end to end, and the stand-ins. tests/ has a file for each other subject.

import file_details
import tasks
import ./filer/photo_file
import ./filer/samples
import ./tests/helpers { Shoot, at, copies_in }
import ./tests/morning_shoot {
  dry, fast, matches_tree, morning_windows, shoot_morning, slow, start_morning, suit, wet,
}

with continuity

test "a stand-in camera stamps its photos by its wrong clock" {
  camera = StandInCamera { name: "A", clock_error: -90s }
  slate = camera.photograph_slate("1.JPG", at("08:00:00.25"))
  expect slate == Slate { photo: "A/1.JPG", timecode: at("08:00:00.25") }
  expect photo_file.capture_time(Fs.files["cards/A/1.JPG"]) == at("07:58:30.25")
}

test "a stand-in photo keeps any capture time" (
  date: time.Date,
  clock: time.TimeOfDay,
  micros: u8,
) {
  captured = date.at(clock) + 1us * Int(micros)
  expect photo_file.capture_time(stand_in_jpeg(captured)) == captured
}

test "photos from cameras with different clocks are filed by the slate's time" {
  shoot = start_morning([fast, slow])
  _ = fast.photograph("DCIM/1.JPG", at("09:00"))
  _ = fast.photograph("DCIM/2.JPG", at("10:00"))
  _ = slow.photograph("DCIM/1.JPG", at("10:00") - 1ms)
  _ = slow.photograph("DCIM/2.JPG", at("12:00"))
  originals = Fs.files

  report = shoot.file()
  expect report.clocks.offsets == Map.of_pairs([("A", -1h - 7s), ("B", 24h * 9000)])
  expect report.filed.map(item => "{item.photo} {item.filed_as.cut_last('_').0}") == [
    "A/DCIM/1.JPG 12/Anna/Dry/2027-01-07_09-00-00_A_1",
    "A/DCIM/2.JPG 12_13/Anna/Wet/2027-01-07_10-00-00_A_2",
    "B/DCIM/1.JPG 12/Anna/Dry/2027-01-07_09-59-59_B_1",
    "B/DCIM/2.JPG 12_13/Ben/Suit/2027-01-07_12-00-00_B_2",
  ]
  expect report.unmatched.map(item => item.photo) == ["A/slate.JPG", "B/slate.JPG"]
  expect copies_in("tree") == report.filed.map(item => item.filed_as).sorted()
  for item in report.filed {
    expect Fs.files["tree/{item.filed_as}"] == originals["cards/{item.photo}"]
  }

  expect originals.all((path, contents) => Fs.files[path] == contents)
}

// Each of these was taken when its camera's clock showed 09:15:02.25.
fn sample_photos() -> List<(Text, List<u8>)> {
  exif = samples.jpeg_segment(0xe1, concat(["Exif\0\0", samples.little_endian_exif()]))
  profile = samples.jpeg_segment(0xe2, List.filled(65_000, u8(7)))
  [
    ("JPG", concat([samples.hex("ffd8"), profile, profile, exif, samples.hex("ffd9")])),
    ("NEF", samples.big_endian_exif()),
    ("CR2", samples.little_endian_exif() + List.filled(200_000, u8(7))),
    ("DNG", samples.tiff_ep()),
    ("HEIC", samples.heic(brand: "heic")),
    ("HIF", samples.heic(brand: "heix")),
    ("heif", samples.heic(brand: "mif1")),
    ("misnamed", samples.heic()),
  ]
}

test "a photo in each format is filed, and can be the slate's photo" {
  (extension, contents) = each(sample_photos())
  photo = "A/DCIM/100CANON/IMG_0001.{extension}"
  Fs.write_file("cards/{photo}", contents)

  report =
    Shoot { slates: [Slate { photo, timecode: at("10:30") }], windows: morning_windows }.file()
  expect report.filed.map(item => (item.photo, item.placement))
    == [(photo, Placement { look: wet, captured: at("09:15:02.25"), corrected: at("10:30") })]
  expect report.filed[0].filed_as.ends_with(".{extension}")
  expect report.unmatched == [] and matches_tree(report)
}

test "whatever isn't filed is listed with its reason" {
  shoot = start_morning()
  _ = fast.photograph("both.JPG", at("11:00"))
  _ = fast.photograph("wrap.JPG", at("13:00"))
  _ = fast.photograph("locked.JPG", at("09:30"))
  _ = fast.photograph(".Trashes/deleted.JPG", at("09:30"))
  _ = slow.photograph("1.JPG", at("09:30"))
  Fs.write_file("cards/loose.JPG", stand_in_jpeg(at("09:30")))
  Fs.write_file("cards/A/clip.MOV", "a video")
  Fs.write_file("cards/A/cut.JPG", stand_in_jpeg(at("09:30"))[..40])
  file_details.chmod("cards/A/locked.JPG", 0)
  file_details.make_symlink("both.JPG", "cards/A/link.JPG")

  report = shoot.file()
  expect report.filed == [] and copies_in("tree") == []
  expect report.unmatched.map(item => (item.photo, item.reason)) == [
    ("A/.Trashes", :not_opened),
    ("A/both.JPG", :several_looks(at("11:00"), [wet, suit])),
    ("A/clip.MOV", :no_capture_time),
    ("A/cut.JPG", :no_capture_time),
    ("A/link.JPG", :not_opened),
    ("A/locked.JPG", :unreadable(:denied)),
    ("A/slate.JPG", :outside_windows(at("08:00"))),
    ("A/wrap.JPG", :outside_windows(at("13:00"))),
    ("B/1.JPG", :no_slate),
    ("loose.JPG", :no_slate),
  ]
}

test "running out of time fails the call, and isn't blamed on a photo" {
  shoot = shoot_morning()
  entry = photo_folder.Entry { name: "A/1.JPG", ruled_out: none }
  cameras = named_photos.read_clocks(grants.readable("cards"), shoot.slates)
  schedule = Schedule(morning_windows)
  criteria = Criteria { cameras, schedule, choices: [] }
  tree = grants.writable("tree")
  tree.make_folders(".")
  var copies = Copies.find(tree.readable, none)
  cards = grants.readable("cards")
  var times = Map<Text, Moment>()

  expect tasks.limit_waits(0s, () => {
    file_photo(cards, entry, criteria, tree, edit copies, edit times)
  }) fails io.Error { reason: :canceled, .. }
}

test "running out of time isn't blamed on a choice" {
  _ = shoot_morning()
  cards = grants.readable("cards")
  choice = Choice { covers: :photo("A/1.JPG"), who: :look(dry) }
  tree = grants.readable("tree")
  listing = photo_folder.list(cards, tree)
  expect tasks.limit_waits(0s, () => {
    named_photos.check_choices(cards, [choice], listing, Schedule(morning_windows), tree)
  }) fails io.Error { reason: :canceled, .. }
}

// Few hours and looks, so that windows often touch and overlap, and photos land on their edges.
type Hour = Int where 0 <= it <= 5
type Nudge = Int where -1 <= it <= 1
data Setup { character: Hour, start: Hour, hours: Hour }
data Shot { on_first_camera: Bool, hour: Hour, nudge: Nudge }

// The model knows when each photo was really taken, and never sees a camera's clock.
test "any shoot is filed by its true times" (setups: [Setup], shots: [Shot], errors: (i32, i32)) {
  cameras = [
    StandInCamera { name: "A", clock_error: 1s * Int(errors.0) },
    StandInCamera { name: "B", clock_error: 1ms * Int(errors.1) },
  ]
  midnight = at("23:00") + 1h
  night = setups.map(setup => Window {
    look: Look { scene: "..", character: "a/{setup.character}", name: "Dry" },
    start: midnight + 1h * (setup.start - 2),
    end: midnight + 1h * (setup.start + setup.hours - 2),
  })

  var expected = Map<Text, Text>(), true_times = Map<Text, Moment>()
  for index, shot in shots {
    taken = midnight + 1h * (shot.hour - 2) + 1us * shot.nudge
    photo = cameras[if shot.on_first_camera { 0 } else { 1 }].photograph("{index}.JPG", taken)
    true_times[photo] = taken
    on_set = setups.filter(setup => {
      after_start = (shot.hour, shot.nudge) >= (setup.start, 0)
      after_start and (shot.hour, shot.nudge) < (setup.start + setup.hours, 0)
    })

    if Set.of(on_set.map(setup => setup.character)).keys() is [character] {
      expected[photo] = "_./a_{character}/Dry"
    }
  }

  report = Shoot { ..start_morning(cameras), windows: night }.file()
  expect Map.of(report.filed, item => (item.photo, "{item.filed_as.cut_last('/').0}")) == expected
  expect report.unmatched.size == shots.size + cameras.size - expected.size
  expect matches_tree(report)

  // Sorted by name, each look's folder is in shooting order.
  by_name = report.filed.sorted_by(item => item.filed_as)
  expect by_name
    .map(item => ("{expected[item.photo]}/", true_times[item.photo].seconds()))
    .is_sorted()
}
