// A program that uses the package. It files one day's photos, and prints what became of each.

import cli
import continuity { Look, Schedule, ShootDay, Slate, Window }
import csv
import grants
import io
import time

// Files a day's continuity photos.
data Options {
  shoot: cli.File,                 // a folder with slates.csv, schedule.csv and cards/
  tree: cli.File,                  // where the copies go
  date: time.Date,                 // the day of the shoot
  fps: continuity.FrameRate = 24,  // the slate's frame rate
}

Options is cli.Cli { shoot as "SHOOT", tree as "TREE" }

data SlateRow { photo: Text, timecode: Text }
SlateRow is csv.Csv

data WindowRow { scene: Text, character: Text, look: Text, start: Text, end: Text }
WindowRow is csv.Csv

fn read_slates(file: Path, day: ShootDay) -> List<Slate> {
  rows = csv.decode<SlateRow>(io.read_text(file), ',')
  rows.map(row => Slate { photo: row.photo, timecode: day.at(row.timecode) })
}

fn read_schedule(file: Path, day: ShootDay) -> Schedule {
  rows = csv.decode<WindowRow>(io.read_text(file), ',')
  Schedule(rows.map(row => Window {
    look: Look { scene: row.scene, character: row.character, name: row.look },
    start: day.at(row.start),
    end: day.at(row.end),
  }))
}

fn main() -> u8 {
  options = cli.read<Options>("demo") catch e { return cli.report(e) }
  shoot = options.shoot.path()
  day = ShootDay { date: options.date, frame_rate: options.fps }

  // The package gets to read the cards and to write the tree, and can reach nothing else.
  report = continuity.file_photos(
    grants.readable("{shoot}/cards"),
    read_slates("{shoot}/slates.csv", day),
    read_schedule("{shoot}/schedule.csv", day),
    grants.writable(options.tree.path(), new_files: :default),
  )

  for camera, offset in report.clocks.offsets { Console.print("camera {camera}: offset {offset}") }
  for item in report.filed { Console.print("filed {item.photo} as {item.filed_as}") }
  for item in report.unmatched { Console.print("unmatched {item.photo}: {item.reason}") }
  0
}
