// A program that uses the package. It files one day's photos, and prints what became of each
// and what's left to decide.

import cli
import continuity { Choice, Look, Schedule, ShootDay, Slate, Window }
import csv
import grants
import io
import time

// Files a day's continuity photos.
data Options {
  shoot: cli.File,                 // a folder with slates.csv, schedule.csv and cards/
  tree: cli.File,                  // where the copies go
  date: time.Date,                 // the day of the shoot
  fps: continuity.FrameRate = 24,  // the slate's frame rate
  choices: cli.File? = none,       // a CSV file that says who is in the photos of shared setups
}

Options is cli.Cli { shoot as "SHOOT", tree as "TREE" }

data SlateRow { photo: Text, timecode: Text }
SlateRow is csv.Csv

data WindowRow { scene: Text, character: Text, look: Text, start: Text, end: Text }
WindowRow is csv.Csv

// A row fills in `camera`, or `photo`, or for a run `photo` and `last_photo`. It leaves `scene` and
// `look` empty to name just a character.
data ChoiceRow {
  camera: Text,
  photo: Text,
  last_photo: Text,
  character: Text,
  scene: Text,
  look: Text,
}

ChoiceRow is csv.Csv

data UnclearChoice { row: ChoiceRow }

UnclearChoice is Shown {
  fn text(self) -> Text {
    "a choice needs either a camera or a photo, but one for {@row.character} has the camera "
      + "'{@row.camera}', the photo '{@row.photo}' and the last photo '{@row.last_photo}'"
  }
}

fn read_slates(file: Path, day: ShootDay) -> List<Slate> {
  rows = csv.decode<SlateRow>(io.read_text(file), ',')
  rows.map(row => Slate { photo: row.photo, timecode: day.at(row.timecode) })
}

fn read_schedule(file: Path, day: ShootDay) -> Schedule {
  rows = csv.decode<WindowRow>(io.read_text(file), ',')
  Schedule(rows.map(row => Window {
    look: Look { scene: row.scene, character: row.character, name: row.look },
    start: day.at(row.start),
    end: day.at(row.end),
  }))
}

fn read_choices(file: Path) -> List<Choice> {
  csv.decode<ChoiceRow>(io.read_text(file), ',').map(row => {
    covers: continuity.Scope = match (row.camera != "", row.photo != "", row.last_photo != "") {
      (true, false, false) => :camera(row.camera)
      (false, true, false) => :photo(row.photo)
      (false, true, true) => :run(row.photo, row.last_photo)
      else => fail UnclearChoice { row }
    }

    if row.scene == "" and row.look == "" {
      return Choice { covers, who: :character(row.character) }
    }

    Choice {
      covers,
      who: :look(Look { scene: row.scene, character: row.character, name: row.look }),
    }
  })
}

fn main() -> u8 {
  options = cli.read<Options>("demo") catch e { return cli.report(e) }
  shoot = options.shoot.path()
  day = ShootDay { date: options.date, frame_rate: options.fps }

  // The package gets to read the cards and to write the tree, and can reach nothing else.
  report = continuity.file_photos(
    grants.readable("{shoot}/cards"),
    read_slates("{shoot}/slates.csv", day),
    read_schedule("{shoot}/schedule.csv", day),
    grants.writable(options.tree.path(), new_files: :default),
    if options.choices is some(file) { read_choices(file.path()) } else { [] },
  )

  for camera, offset in report.clocks.offsets { Console.print("camera {camera}: offset {offset}") }
  for item in report.filed { Console.print("filed {item.photo} as {item.filed_as}") }
  for item in report.unmatched { Console.print("unmatched {item.photo}: {item.reason}") }
  for question in report.questions {
    looks = question.looks.map(look => "{look}").join(" or ")
    Console.print(
      "question for camera {question.camera}: {question.photos.join(", ")} could be {looks}"
    )
  }

  0
}
