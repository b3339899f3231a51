# continuity
A Stet package that files a film shoot's continuity photos under scene, character and look. It corrects each camera's clock by that camera's photo of a timecode slate, matches the corrected times against the schedule, and saves copies in a folder that you lend it.

    cards/A/IMG_0002.JPG  ->  filed/12/Anna/Dry/A_IMG_0002_66e5f92cb2b9.JPG

## Using it
Add it with `stet add DIR set/continuity`, and write `may use files` under its entry in package.stet. It can reach only the two folders that you hand it, and can't write to the one with the photos.

```stet
import grants
import set/continuity { Look, Schedule, ShootDay, Slate, Window }
import time

fn main() {
  day = ShootDay { date: time.Date { year: 2027, month: 1, day: 7 }, frame_rate: 24 }
  slates = [Slate { photo: "A/IMG_0001.JPG", timecode: day.at("07:58:12:06") }]
  look = Look { scene: "12", character: "Anna", name: "Dry" }
  schedule = Schedule([Window { look, start: day.at("09:00:00:00"), end: day.at("10:00:00:00") }])

  tree = grants.writable("filed", new_files: :default)
  report = continuity.file_photos(grants.readable("cards"), slates, schedule, tree)
  for item in report.filed { Console.print("{item.photo} is filed as {item.filed_as}") }
  for item in report.unmatched { Console.print("{item.photo} is unmatched: {item.reason}") }
}
```

- **Cameras.** The photo folder has one folder for each camera, with any folders inside that. A call takes one slate for each camera, so make a call for each day.
- **Photos** can be JPEG, HEIC, or a raw format that's built on TIFF, such as DNG, CR2, NEF or ARW. The capture time is Exif's DateTimeOriginal, with its subsecond.
- **Times.** A timecode is a time of day, and `ShootDay.at` gives it a date. For a time after midnight, use the next date, or add `24h`. Time zones play no part.
- **Unmatched.** Every file that isn't filed is listed with a reason, such as `:outside_windows`, `:several_looks`, `:no_slate` or `:no_capture_time`.
- **Calling it again** adds only the photos that are new, so it also finishes a call that failed or crashed.

To try the demo, which reads its slates and schedule from CSV files:

    stet run demo/main.stet -- demo/shoot tmp/filed --date 2027-01-07

## Testing your importer
A test that says `with continuity` gets a disk in memory. `stand_in_shoot` fills a folder on it from two cameras whose clocks are off, and a `StandInCamera` takes whichever photos you like.

```stet
import grants
import set/continuity { Look, Schedule, ShootDay, StandInCamera, Window }
import time

test "the stand-in shoot is filed" with continuity {
  shoot = continuity.stand_in_shoot("cards")
  tree = grants.writable("filed")
  report = continuity.file_photos(grants.readable("cards"), shoot.slates, shoot.schedule, tree)
  expect report.filed.map(item => item.placement.look.character) == ["Anna", "Ben", "Anna", "Ben"]
  expect report.unmatched.size == 4
}

test "a slow camera's photo is filed by the slate's time" with continuity {
  day = ShootDay { date: time.Date { year: 2027, month: 1, day: 7 }, frame_rate: 24 }
  camera = StandInCamera { name: "A", clock_error: -45m }
  slate = camera.photograph_slate("1.JPG", day.at("08:00:00:00"))
  photo = camera.photograph("2.JPG", day.at("09:10:00:00"))

  look = Look { scene: "12", character: "Anna", name: "Dry" }
  schedule = Schedule([Window { look, start: day.at("09:00:00:00"), end: day.at("10:00:00:00") }])
  tree = grants.writable("filed")
  report = continuity.file_photos(grants.readable("cards"), [slate], schedule, tree)
  expect report.filed.map(item => item.photo) == [photo]
}
```

## What's proved
- A camera's offset is its slate's timecode minus the slate photo's capture time, and a filed photo's corrected time is its capture time plus its own camera's offset.
- A photo is filed under a look only if its corrected time is in one of that look's windows, counting the start but not the end, and in no other look's. Matching never turns away a time that fits exactly one look.
- Each file that was found in the photo folder is in the report exactly once, as filed or as unmatched.
- A copy's path is three folders and a file. No name in it has a slash or starts with a dot, so none is "..".
- Each copy that it saves has the bytes of the photo that was matched. The package only reads, makes folders and saves new files, so it never replaces or removes anything.

## What's only tested
- Reading timecodes and capture times. The tests' photo files are built by hand from the formats' layouts, and none came from a real camera.
- Finding the files in the photo folder, naming each look's folder and each copy, and refusing a bad schedule.
- That a photo isn't copied a second time by a later call, by two calls at once, or after a crash or a failing disk.
