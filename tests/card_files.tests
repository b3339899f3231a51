// Files on a card, for a test to draw at random.

import continuity { stand_in_jpeg }
import ./helpers { at }
import ./morning_shoot { fast }

with continuity

pub table FolderName | text: Str {
  camera             | "A"
  other              | "B"
  dcim               | "DCIM"
  odd                | `día 2: a\b.JPG`
  like_tree          | "tree"
  hidden             | ".Trashes"
}

pub type Folders = List<FolderName> where it.size <= 6
pub data CardFile { folders: Folders, is_hidden: Bool, is_photo: Bool }

// Puts this file in `cards/{top}`, and returns its path in the photo folder.
pub fn CardFile.write(self, index: Int, top: Str = "") -> Text {
  name = "{if @is_hidden { "." } else { "" }}{index}.JPG"
  path = top + (@folders.map(folder => folder.text) + [name]).join("/")
  photo = stand_in_jpeg(at("09:30") + fast.clock_error)
  Fs.write_file("cards/{path}", if @is_photo { photo } else { [] })
  path
}
