# continuity
A Stet package that files a film shoot's continuity photos under scene, character and look. It corrects each camera's clock by that camera's photo of a timecode slate, matches the corrected times against the schedule, and saves copies in a folder that you lend it.

    cards/A/IMG_0002.JPG  ->  filed/12/Anna/Dry/2027-01-07_09-14-33_A_IMG_0002_66e5f92cb2b9.JPG

## Using it
Add it with `stet add DIR set/continuity`, and write `may use files` under its entry in package.stet. It can reach only the two folders that you hand it, and can write only in the tree.

```stet
import grants
import set/continuity { Look, Schedule, ShootDay, Slate, Window }
import time

fn main() {
  day = ShootDay { date: time.Date { year: 2027, month: 1, day: 7 }, frame_rate: 24 }
  slates = [Slate { photo: "A/IMG_0001.JPG", timecode: day.at("07:58:12:06") }]
  look = Look { scene: "12", character: "Anna", name: "Dry" }
  schedule = Schedule([Window { look, start: day.at("09:00:00:00"), end: day.at("10:00:00:00") }])

  tree = grants.writable("filed", new_files: :default)
  report = continuity.file_photos(grants.readable("cards"), slates, schedule, tree)
  for item in report.filed { Console.print("{item.photo} is filed as {item.filed_as}") }
  for item in report.unmatched { Console.print("{item.photo} is unmatched: {item.reason}") }
}
```

- **Cameras.** The photo folder has one folder for each camera, with any folders inside that. A call takes one slate for each camera, so make a call for each day.
- **Photos** can be JPEG, HEIC, or a raw format that's a plain TIFF file, such as DNG, CR2, NEF or ARW. CR3, RAF, ORF and RW2 aren't read, and are listed as `:no_capture_time`. The capture time is Exif's DateTimeOriginal, with its subsecond.
- **Times.** A timecode is a time of day, and `ShootDay.at` gives it a date. For a time after midnight, use the next date, or add `24h`. Time zones play no part.
- **Copies' names** start with the corrected date and time, to the second, so a look's folder sorts in shooting order. Then come the camera, the original name and a fingerprint of the contents. A very long name is shortened to fit 255 bytes, but its time and fingerprint are never cut.
- **Unmatched.** Every file that isn't filed is listed with a reason, such as `:outside_windows`, `:several_looks`, `:against_choices`, `:no_slate`, `:no_capture_time`, `:unreadable` or `:path_taken`. A damaged file on a card holds back no other photo, unless a slate or a choice names it. A folder whose names can't be listed fails the call.
- **Identical files** from one camera are one photo if their names are the same, or differ only in case. They share a copy, which is spelled as the first of them by path, and each is reported as filed there.
- **Calling it again** adds only the photos that are new, so it also finishes a call that failed or crashed. A tree takes one call at a time, and another fails with `:busy`.

To try the demo, which reads its slates and schedule from CSV files:

    stet run demo/main.stet -- demo/shoot tmp/filed --date 2027-01-07

It ends with a question, which `--choices demo/shoot/choices.csv` answers. A row there fills in `camera`, or `photo`, or for a run `photo` and `last_photo`. It names a `character`, and for a whole look also its `scene` and `look`.

## Shared setups
When actors share a setup their windows overlap, and a time can't say who is in a photo. Those photos are unmatched as `:several_looks`, and `report.questions` groups them into batches. Each has a `camera`, the `photos` that it took in a row, and the `looks` that they could be. Show one to a person, turn their answer into a `Choice`, and call again. This test does that with a stand-in shoot:

```stet
import grants
import set/continuity { Choice }

test "a person's answers file a shared setup" with continuity {
  shoot = continuity.stand_in_shared_shoot("cards")
  cards = grants.readable("cards")
  tree = grants.writable("filed")
  [first, second] = continuity.file_photos(cards, shoot.slates, shoot.schedule, tree).questions
    else panic("each camera has one question")
  expect first.photos == ["A/anna1.JPG", "A/anna2.JPG", "A/ben.JPG"]
  expect first.looks.map(look => look.character) == ["Anna", "Ben"]

  // The first batch is all Anna but for its last photo, and the second camera followed Ben.
  last = first.photos[first.photos.size - 1]
  choices = [
    Choice { covers: :run(first.photos[0], last), who: :look(first.looks[0]) },
    Choice { covers: :photo(last), who: :character("Ben") },
    Choice { covers: :camera(second.camera), who: :character("Ben") },
  ]

  report = continuity.file_photos(cards, shoot.slates, shoot.schedule, tree, choices)
  expect report.filed.map(item => item.placement.look.character) == ["Anna", "Anna", "Ben", "Ben"]
  expect report.questions == []
}
```

- **A choice** names a `:character` or one whole `:look`. It covers one `:photo`, a whole `:camera`, or a `:run`, which is every photo of that camera captured from the first's time to the last's, both included. Identical files that share a copy are one photo.
- **Only the narrowest kind counts:** one photo, then a run, then a camera. Order and repeats don't matter. So if a question is left by a choice for one photo, answer it with another for that photo.
- **A choice only narrows** the looks that were being shot. If one fits every choice that counts, the photo is filed there, and `placement.choices` gives those choices. If several do, it's still `:several_looks`. If none does, it's `:against_choices`, even if just one look was being shot, and it's in no question.
- **A run goes by time,** so it also covers a photo that has just the same time as one of its ends. If a camera records only whole seconds, that may be one that the question doesn't list. A `:photo` choice covers no other.
- **Give the choices on every call,** since they aren't remembered. If you change or drop one so that a photo no longer matches its copy's look, it's `:filed_elsewhere`. To move it, remove that copy and call again.
- **A bad choice** fails the call before anything is written, with an `InvalidChoice` that has the `choice` and its `problem`. Its character or look has to be in the schedule, spelled just so, and its camera in the photo folder. A photo that it names has to be one that would do as a slate's, and a run has to go forward on one camera.

## Limits
- **One folder is one camera.** Serial numbers aren't read, so two cameras' cards in one folder get the same offset.
- **Drift isn't corrected.** At 23.976 or 29.97 non-drop, timecode falls behind a real clock by 3.6 seconds an hour, so late in the day a photo near a window's edge can land on the wrong side of it. A choice can't move it across.
- **A copy is never renamed.** One that an older version saved with no time, or that has the time of a slate that's since been mended, still counts as filed if it's in the right look's folder, and may sort out of order. To give it the right name, remove it and call again.
- **An edited copy doesn't count as filed,** since it can't be told from a damaged one. It's left alone, and its photo is `:path_taken` on each later call. So is the photo of a copy that can't be read, until it can be, so check such a file before you remove it.
- **A renamed or edited original is a new photo,** and gets a copy of its own. That includes one that's had a rating written into it, was only half unloaded, or is moved to another camera's folder.
- **One look that can't be saved holds up the rest.** If its folder can't be made, the call fails at its first photo, and will until that's mended.
- **A look's folders can't be links.** If the scene's, character's or look's folder of any look in the schedule is a link, wherever it leads, the call fails before anything is written. The `io.Error` has the link's `path`, and the reason `:link`. Put a real folder in its place. The tree itself may be a link, and other links in it are left alone. This is checked as a call starts, so don't make such a link while one is running.
- **Names aren't respelled for Windows or exFAT.** Those drop a dot at the end of a name, so the looks "Dry" and "Dry." would share a folder, and Windows refuses names such as CON.
- A folder that can't be listed, such as lost+found, fails the call, on a card or in the tree. So does a name in the tree that can't be looked up and could be a folder of copies.
- Yesterday's photos that are still on a card are `:filed_elsewhere`. Keep those copies.
- A trash folder with no leading dot, such as `$RECYCLE.BIN` or `#recycle`, is searched like any other.
- Identical files A/B_1.JPG and A_B/1.JPG are taken for one photo, if the second comes in a later call.
- A good copy that's over the size limit of the tree's handle is `:path_taken`.
- `stand_in_jpeg` takes a comment of 65,533 bytes at most.
- An importer has to be a native program. It can't be built for JavaScript.

## Testing your importer
A test that says `with continuity` gets a disk in memory. `stand_in_shoot` fills a folder on it from two cameras whose clocks are off, `stand_in_shared_shoot` does so with a shared setup, and a `StandInCamera` takes whichever photos you like.

```stet
import grants
import set/continuity { Look, Schedule, ShootDay, StandInCamera, Window }
import time

test "the stand-in shoot is filed" with continuity {
  shoot = continuity.stand_in_shoot("cards")
  tree = grants.writable("filed")
  report = continuity.file_photos(grants.readable("cards"), shoot.slates, shoot.schedule, tree)
  expect report.filed.map(item => item.placement.look.character) == ["Anna", "Ben", "Anna", "Ben"]
  expect report.unmatched.size == 4
}

test "a slow camera's photo is filed by the slate's time" with continuity {
  day = ShootDay { date: time.Date { year: 2027, month: 1, day: 7 }, frame_rate: 24 }
  camera = StandInCamera { name: "A", clock_error: -45m }
  slate = camera.photograph_slate("1.JPG", day.at("08:00:00:00"))
  photo = camera.photograph("2.JPG", day.at("09:10:00:00"))

  look = Look { scene: "12", character: "Anna", name: "Dry" }
  schedule = Schedule([Window { look, start: day.at("09:00:00:00"), end: day.at("10:00:00:00") }])
  tree = grants.writable("filed")
  report = continuity.file_photos(grants.readable("cards"), [slate], schedule, tree)
  expect report.filed.map(item => item.photo) == [photo]
}
```

## What's proved
Each of these is about one call. They trust Stet's own libraries to list, read and save files, and to compare names without case. They go by paths, and suppose that nobody makes a link while the call runs. That a call succeeds when it should, and that each step is handed the right folder, are only tested.

- **Offsets.** A camera's offset is its slate's timecode minus the slate photo's capture time, and a camera with no slate has none. A filed photo's corrected time is its capture time plus its own camera's offset. The capture time comes from the same bytes that are filed.
- **Windows.** A photo is filed under a look only if its corrected time is in one of that look's windows, counting the start but not the end. If other looks were being shot then, a choice has ruled each of them out. A photo that's left with exactly one look is always matched to it, though it may still be held back by what's in the tree.
- **Choices.** Of the choices that cover a photo, just those of the narrowest kind count, and if none covers it, none counts. A filed photo's look fits all that count, and the report gives just those. So a photo is never filed against a choice that names its path. That such a choice covers identical files and no others, and that a run starts and ends at its own photos' times, are only tested.
- **Bad choices.** Nothing is written unless every choice's character or look is in the schedule, and every run goes forward on one camera. Refusing a camera or a photo, saying why, and accepting every good choice are only tested.
- **Every file is accounted for.** The photo folder is searched to any depth, except for hidden folders. Each file that's found is in the report exactly once, as filed or as unmatched. If the tree is inside the photo folder, the package's own files there are left out. Telling which those are is only tested, and so are listing a hidden folder, and searching a card on which a name can't be looked up.
- **Filed means that it's there.** A photo is reported as filed only if its own bytes were saved at that path, or were read back from a file that was already there. A call saves at most one copy of each file, with just that file's bytes, and none of a file that it lists as unmatched.
- **Unmatched has a cause.** A file is only unmatched if it isn't an ordinary file, is in the tree, couldn't be read, has no capture time that was found, or wasn't matched to one look, or if the tree has something that's taken for its copy, or its copy's path is in use or can't be looked up. That these are judged rightly, and that the report names the right one, are only tested. So is reporting a photo as filed when its copy is already in the right place.
- **Names.** A copy is saved directly in its look's folder, which is three folders deep. No other folder is made, apart from the tree itself. None of those names is empty, has a slash or a backslash, or starts with a dot, so none is "..".
- **Links.** A slate's or a choice's photo is only read after its path has been searched for a link, and none was found. Nothing is written until that's so of every look's folder in the schedule, and a copy is only saved in such a folder. That the search finds every link on a path is only tested.
- **Failed reads.** If reading a photo whole fails as it's being filed, or reading the file at its copy's path does, that photo is unmatched and the call goes on, unless the read ran out of time or found the file busy. Going on past a failed lookup is only tested.
- **Times in names.** Each new copy's name starts with its photo's corrected date and time, and is at most 255 bytes. For the years 0 to 9999, sorting such names byte by byte puts them in order of time, to the second. A copy that was already there keeps its name, which may have a wrong time or none.
- **Schedules.** One is refused exactly when a window ends before it starts, or two different looks would share a folder. Folders count as the same if they differ only in case, or in how an accent was typed. Spelling and comparing their names is only tested.
- **Nothing is harmed.** The package only reads, makes folders, saves new files and locks a file of its own, so it never replaces or removes anything. It holds that lock whenever it looks for earlier copies or saves one.
- **Memory.** No file over 4 GiB is read whole. A smaller one that starts like a photo is. How much memory a call needs isn't proved, but allow for the largest photo twice over.

## What's only tested
- Reading timecodes, recognizing each format and reading its capture time. A photo in each format is filed from end to end, but the files are built by hand from the formats' layouts, and none came from a real camera.
- How a look's folders and the rest of a copy's name are spelled, and that a fingerprint is never cut. That different photos get different names, and that identical files share a copy.
- That a photo isn't copied a second time by a later call, by a mended slate, in a tree that an older version filled, by other choices, by calls at once, or after a crash or a failing disk, and that a reported copy survives a power cut.
- The questions, that the order of choices and their repeats don't show in a report, and that a photo's line in it is the same as with no choices if none covers it. Generated shoots and series of calls are compared with a slow model of the rules.
- That calls which overlap give the reports that they would alone, or fail as busy, when the tree is inside the photo folder, so that no copy is taken for an original.
- Refusing a slate whose photo isn't among its own camera's.
- Refusing a tree that's the photo folder, holds a slate's photo, or would put a look's folder in the photo folder.

One check inside the `cursor` library, which reads HEIC files, isn't proved and is made at run time.
