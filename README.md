# continuity
This Stet package files a film shoot's continuity photos under scene, character and look. Every camera's clock is wrong, so each camera starts the day by photographing a timecode slate. The package corrects each photo's time by that slate, finds the look that was being shot then, and saves a copy in a tree of folders that you lend it. It can reach only the two folders that you hand it, and can write only in the tree.

## A first importer
In this package's folder, run these commands. They make a project beside it, and give that the package and the demo's cards.

```sh
package=$PWD
stet new ../importer tool empty
cd ../importer
stet add "$package" set/continuity
echo "  may use files" >> package.stet
cp -R "$package/demo/shoot/cards" cards
```

Save this as src/main.stet.

```stet
import grants
import set/continuity { Look, Schedule, ShootDay, Slate, Window }
import time

fn main() {
  day = ShootDay { date: time.Date { year: 2027, month: 1, day: 7 }, frame_rate: 24 }
  slates = [
    Slate { photo: "A/IMG_0001.JPG", timecode: day.at("07:58:12:06") },
    Slate { photo: "B/DSC_0101.JPG", timecode: day.at("07:59:03:12") },
  ]
  look = Look { scene: "12", character: "Anna", name: "Dry" }
  schedule = Schedule([Window { look, start: day.at("09:00:00:00"), end: day.at("11:00:00:00") }])

  tree = grants.writable("filed", new_files: :default)
  report = continuity.file_photos(grants.readable("cards"), slates, schedule, tree)
  for item in report.filed { Console.print("{item.photo} is filed as {item.filed_as}") }
  for item in report.unmatched { Console.print("{item.photo} is unmatched: {item.reason}") }
}
```

Then allow the project to use the folders cards and filed, and run it.

```sh
stet needs --fix
stet run
```

The program prints:

```text
A/IMG_0002.JPG is filed as 12/Anna/Dry/2027-01-07_09-14-33_A_IMG_0002_66e5f92cb2b9.JPG
B/DSC_0102.JPG is filed as 12/Anna/Dry/2027-01-07_10-01-30_B_DSC_0102_2fb53d479664.JPG
A/IMG_0001.JPG is unmatched: no look was being shot at 2027-01-07T07:58:12.250Z
A/IMG_0003.JPG is unmatched: no look was being shot at 2027-01-07T11:45:00.000Z
B/DSC_0101.JPG is unmatched: no look was being shot at 2027-01-07T07:59:03.500Z
B/DSC_0103.JPG is unmatched: no look was being shot at 2027-01-07T12:24:45.800Z
```

The photo folder has one folder for each camera. A call takes one slate for each camera, so make a call for each day. For a time after midnight, use the next date. Time zones play no part.

A copy is named for its corrected time, its camera, its original name and a fingerprint of its contents, so a look's folder sorts in shooting order. Calling again adds only the new photos, so it also finishes a call that failed. While one call is filing into a tree, another fails with `:busy`.

demo/main.stet is a fuller importer, which reads its slates, schedule and choices from CSV files:

    stet run demo/main.stet -- demo/shoot tmp/filed --date 2027-01-07 --choices demo/shoot/choices.csv

## Shared setups
When actors share a setup, a time can't say who is in a photo. Such photos are unmatched as `:several_looks`, and `report.questions` groups them into batches. Show a batch to a person, turn the answer into a `Choice`, and call again. Give the choices on every call, since they aren't remembered.

```stet
import grants
import set/continuity { Choice }

test "a person's answers file a shared setup" with continuity {
  shoot = continuity.stand_in_shared_shoot("cards")
  cards = grants.readable("cards")
  tree = grants.writable("filed")
  [first, second] = continuity.file_photos(cards, shoot.slates, shoot.schedule, tree).questions
    else panic("each camera has one question")
  expect first.photos == ["A/anna1.JPG", "A/anna2.JPG", "A/ben.JPG"]
  expect first.looks.map(look => look.character) == ["Anna", "Ben"]

  // The first batch is all Anna but for its last photo, and the second camera followed Ben.
  last = first.photos[first.photos.size - 1]
  choices = [
    Choice { covers: :run(first.photos[0], last), who: :look(first.looks[0]) },
    Choice { covers: :photo(last), who: :character("Ben") },
    Choice { covers: :camera(second.camera), who: :character("Ben") },
  ]

  report = continuity.file_photos(cards, shoot.slates, shoot.schedule, tree, choices)
  expect report.filed.map(item => item.placement.look.character) == ["Anna", "Anna", "Ben", "Ben"]
  expect report.questions == []
}
```

A choice names a character or one whole look. It covers a photo, a run of one camera's photos, or a camera, and only the narrowest kind that covers a photo counts. It can only narrow down the looks that were being shot. If it leaves none, the photo is `:against_choices`.

You can test your own importer in the same way. `with continuity` gives a test a disk in memory. `stand_in_shoot` and `stand_in_shared_shoot` fill it from cameras whose clocks are off, and a `StandInCamera` takes whichever photos you like. tests/importer.tests shows each of them.

## Limits
- The package reads JPEG, HEIC, and raw formats that are plain TIFF files, such as DNG, CR2, NEF and ARW. It doesn't read CR3, RAF, ORF or RW2. Allow enough memory for the largest photo twice over.
- Each camera's folder gets one offset, even if it has two cameras' cards. Drift isn't corrected, and timecode at 23.976 or 29.97 non-drop loses 3.6 seconds an hour, so a photo near a window's edge can land on the wrong side.
- A copy is never moved or renamed. If you mend a slate, the schedule or a choice, a photo whose copy is now under the wrong look is `:filed_elsewhere`, and a copy under the right look keeps its old time. Remove the copy and call again.
- Yesterday's photos that are still on a card are `:filed_elsewhere` too. Keep those copies.
- If a copy has been edited, can't be read, or is over the size limit of the tree's handle, its photo is `:path_taken`. It may be a good copy, so check it before you remove it.
- An original that's renamed or edited, even by a rating, is a new photo and gets another copy.
- Identical files A/B_1.JPG and A_B/1.JPG are taken for one photo, if the second comes in a later call.
- A folder that can't be listed, such as lost+found, fails the call, on a card or in the tree. So does a name in the tree that can't be looked up and could be a folder of copies.
- A trash folder with no leading dot, such as `$RECYCLE.BIN` or `#recycle`, is searched like any other.
- The call fails if a look's folder can't be made, or if its scene's, its character's or its own folder is a link. Links are checked as a call starts, so don't make one while it runs.
- Names aren't respelled for Windows or exFAT, where the looks "Dry" and "Dry." would share a folder. Windows also refuses names such as CON.
- `stand_in_jpeg` takes a comment of 65,533 bytes at most.
- An importer has to be a native program. It can't be built for JavaScript.

NOTES.md has the finer rules.

## What's proved
The proofs are about one call. They trust Stet's libraries to list, read and save files and to compare names, and they suppose that nobody makes a link during the call.

- A filed photo's corrected time is its capture time plus its own camera's offset, which is the slate's timecode minus the slate photo's capture time.
- That time is in one of its look's windows, counting the start but not the end. The look fits every choice that counts, and no other look that was being shot does. A photo that's left with just one look is always matched to it, though what's in the tree may still hold it back.
- Only the narrowest kind of choice that covers a photo counts, and a photo is never filed against a choice that names its path. Nothing is written unless each choice's character or look is in the schedule, and each run goes forward on one camera.
- If every name on the cards can be looked up, the search skips only hidden folders. Each file that it finds is in the report exactly once, apart from those that it takes for the package's own.
- A photo is reported as filed only if its bytes were saved at that path or read back from it. A call saves at most one copy of a file, and none of a file that it lists as unmatched.
- A file is only unmatched for a cause: it isn't an ordinary file, is in the tree, can't be read, has no capture time that was found or wasn't matched to one look, or a copy of it was found, or its copy's path is in use or can't be looked up.
- If a photo or its copy can't be read whole during filing, only that photo is held back, unless the read was canceled, timed out or found the file busy. No file over 4 GiB is read whole.
- A copy is saved directly in its look's folder, three folders deep, and no other folder is made in the tree. None of those names is empty, has a slash or a backslash, or starts with a dot, so none is "..".
- A new copy's name starts with its corrected time, and is at most 255 bytes. For the years 0 to 9999, such names sort by time, to the second.
- A schedule is refused exactly when a window ends before it starts, or two looks' folders are named alike, ignoring case.
- A slate's or a choice's photo is read, and a copy is saved, only after a search of its path has found no link.
- The package never replaces or removes anything, and it holds the tree's lock whenever it looks for copies or saves one.

## What's only tested
- A call succeeds when it should, and each of its steps is handed the right folder.
- Timecodes and capture times are read rightly. The test files were built by hand, and none came from a real camera.
- A photo isn't copied again by a later call, by calls at once, or after a crash, and a copy that's in place is reported as filed. A reported copy survives a power cut.
- Folders and copies are spelled rightly, different photos get different names, and identical files share a copy.
- An unmatched photo gets the right reason, and a call goes on past a name on a card that can't be looked up.
- Hidden folders are reported, the package's own files are told from others, and the search for links finds every one.
- A choice covers just the photos that it should, the order of choices doesn't matter, and the questions are right. Generated shoots are compared with a slow model of these rules.
- A slate, a choice's photo or camera, or a tree that overlaps the photo folder is refused when it should be, for the right reason.

One check inside the `cursor` library, which reads HEIC files, isn't proved and is made at run time.
