// Stand-in photo folders for an importer's tests. A test that says `with continuity` gets an empty
// disk in memory, which stand-in cameras fill with small JPEGs.

import system { FakeDisk }
import time

with Fs, Disk, FileInfo, FileControl = replaceable(FakeDisk.new())

// A camera whose clock is ahead by `clock_error`, or behind if that's negative. Its photos go in
// the folder `photo_folder/name`.
pub data StandInCamera { name: Text, clock_error: Duration, photo_folder: Text = "cards" }

// Takes a photo at the true time `at`, and returns its path in the photo folder.
pub fn StandInCamera.photograph(self, file: Str, at: Moment) -> Text {
  photo = "{@name}/{file}"
  Fs.write_file("{@photo_folder}/{photo}", stand_in_jpeg(at + @clock_error, photo))
  photo
}

// Photographs the slate as it shows `timecode`.
pub fn StandInCamera.photograph_slate(self, file: Str, timecode: Moment) -> Slate {
  Slate { photo: @photograph(file, timecode), timecode }
}

// What `file_photos` needs besides its two folders.
pub data StandInShoot { slates: List<Slate>, schedule: Schedule }

// Fills `photo_folder` with a morning's photos. Camera A is an hour fast, and B was reset years
// ago. Each takes anna.JPG and ben.JPG, which belong in 12/Anna/Dry and 12/Ben/Suit, and slate.JPG
// and lunch.JPG, which are in no window.
pub fn stand_in_shoot(photo_folder: Str = "cards") -> StandInShoot {
  midnight = time.Date { year: 2027, month: 1, day: 7 }.start_of_day()
  cameras = [
    StandInCamera { name: "A", clock_error: 1h, photo_folder },
    StandInCamera { name: "B", clock_error: -24h * 9000, photo_folder },
  ]
  for camera in cameras {
    _ = camera.photograph("anna.JPG", midnight + 9h + 30m)
    _ = camera.photograph("ben.JPG", midnight + 10h + 30m)
    _ = camera.photograph("lunch.JPG", midnight + 13h)
  }

  anna = Look { scene: "12", character: "Anna", name: "Dry" }
  ben = Look { scene: "12", character: "Ben", name: "Suit" }
  schedule = Schedule([
    Window { look: anna, start: midnight + 9h, end: midnight + 10h },
    Window { look: ben, start: midnight + 10h, end: midnight + 11h },
  ]) catch _ {
    panic("the stand-in schedule is valid")
  }

  slates = cameras.map(camera => camera.photograph_slate("slate.JPG", midnight + 8h))
  StandInShoot { slates, schedule }
}

// Fills `photo_folder` with a setup that 12/Anna/Dry and 12/Ben/Suit share. Camera A is 45 minutes
// slow, and takes anna1.JPG, anna2.JPG and ben.JPG in that order. B is 2 hours fast, and takes
// ben.JPG. Each also takes slate.JPG, which is in no window. With no choices, nothing is filed.
pub fn stand_in_shared_shoot(photo_folder: Str = "cards") -> StandInShoot {
  midnight = time.Date { year: 2027, month: 1, day: 7 }.start_of_day()
  first = StandInCamera { name: "A", clock_error: -45m, photo_folder }
  second = StandInCamera { name: "B", clock_error: 2h, photo_folder }
  _ = first.photograph("anna1.JPG", midnight + 9h + 5m)
  _ = first.photograph("anna2.JPG", midnight + 9h + 6m)
  for camera in [first, second] { _ = camera.photograph("ben.JPG", midnight + 9h + 30m) }

  anna = Look { scene: "12", character: "Anna", name: "Dry" }
  ben = Look { scene: "12", character: "Ben", name: "Suit" }
  windows = [anna, ben].map(look => Window { look, start: midnight + 9h, end: midnight + 10h })
  schedule = Schedule(windows) catch _ { panic("the stand-in schedule is valid") }

  slates = [first, second].map(camera => camera.photograph_slate("slate.JPG", midnight + 8h))
  StandInShoot { slates, schedule }
}

// A JPEG of one gray pixel, taken when its camera's clock showed `captured`. The comment is stored
// in it, so that two photos of the same instant can differ.
pub fn stand_in_jpeg(captured: Moment, comment: Str = "") -> List<u8> {
  require time.min_millis <= captured.ms() <= time.max_millis

  var file: List<u8> = [0xff, 0xd8]
  put_segment(edit file, 0xe1, concat(["Exif\0\0", exif_data(captured)]))
  put_segment(edit file, 0xfe, comment)
  put_segment(edit file, 0xdb, [u8(0)].list() + List.filled(64, u8(1)))  // The quantization table.
  put_segment(edit file, 0xc0, [8, 0, 1, 0, 1, 1, 1, 0x11, 0])  // One pixel, in one channel.

  // Each of the two Huffman tables has a single code, which stands for zero.
  for table in [u8(0x00), 0x10] {
    put_segment(edit file, 0xc4, [table, 1].list() + List.filled(16, u8(0)))
  }

  put_segment(edit file, 0xda, [1, 1, 0, 0, 63, 0])
  file + [0x3f, 0xff, 0xd9]
}

fn put_segment(edit file: List<u8>, marker: u8, contents: [u8]) {
  file.extend([0xff, marker])
  file.put_be16(u16(contents.size + 2))
  file.extend(contents)
}

// The first directory, at 8, points to the second, at 26, which points to the texts, at 56 and 76.
fn exif_data(captured: Moment) -> List<u8> {
  var data = copy "MM\0*".bytes
  data.put_be32(8)
  put_directory(edit data, [(0x8769, 4, 1, 26)])
  put_directory(edit data, [(0x9003, 2, 20, 56), (0x9291, 2, 7, 76)])
  date_time = time.format_ms(captured).first_bytes(19).replace("-", ":").replace("T", " ")
  data.extend("{date_time}\0{captured.micros().floor_mod(1_000_000).zero_pad(6)}\0")
  data
}

fn put_directory(edit data: List<u8>, fields: [(u16, u16, u32, u32)]) {
  data.put_be16(u16(fields.size))
  for (tag, kind, count, value) in fields {
    data.put_be16(tag)
    data.put_be16(kind)
    data.put_be32(count)
    data.put_be32(value)
  }

  data.put_be32(0)
}
