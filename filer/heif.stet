// Finds the Exif data in a HEIF file, which is what phones save as .HEIC. The file is a run of
// boxes. In its `meta` box, `iinf` says which item is the Exif data, and `iloc` says where that is.

import cursor { Cursor }

// A video is made of boxes too, and is told apart by its brand.
pub fn has_signature(start: [u8]) -> Bool {
  ["ftypheic", "ftypheix", "ftypmif1"].any(brand => start.slice(4, 12) == brand.bytes)
}

pub fn exif_in(file: [u8]) -> [u8]? {
  item = try (exif_item(file) catch _ { return none })

  // The item starts with the number of bytes to skip, which are usually "Exif\0\0".
  item.slice(4 + Int(try item.be32(0)), item.size)
}

fn exif_item(file: [u8]) -> [u8]? {
  var meta = cursor.new(try find_box(file, "meta"))
  _ = read_version(edit meta)
  id = try exif_id(try find_box(meta.rest, "iinf"))
  extent = try find_extent(try find_box(meta.rest, "iloc"), id)
  source = if extent.is_in_idat { try find_box(meta.rest, "idat") } else { file }

  var item = cursor.new(source)
  _ = item.bytes(extent.base)
  _ = item.bytes(extent.offset)
  if extent.size == 0 { item.rest } else { item.bytes(extent.size) }
}

// Returns the kind and the contents of the next box. Its size counts its header.
fn read_box(edit boxes: Cursor) -> ([u8], [u8]) {
  claim if succeeds { boxes.rest.size < old boxes.rest.size }

  size = boxes.be32()
  kind = boxes.bytes(4)
  contents_size = match size {
    0 => boxes.remaining()  // It's the last box.
    1 => read_number(edit boxes, 8) - 16
    else => Int(size) - 8
  }

  (kind, boxes.bytes(contents_size))
}

fn find_box(bytes: [u8], wanted: [u8]) -> [u8]? {
  var boxes = cursor.new(bytes)
  while not boxes.is_at_end() {
    decreases boxes.rest.size

    (kind, contents) = read_box(edit boxes)
    if kind == wanted { return contents }
  }

  none
}

// Reads a big-endian number of `size` bytes, and fails if no file could be that large.
fn read_number(edit box: Cursor, size: Size) -> Size {
  claim box.rest.size <= old box.rest.size

  digits = box.bytes(size)
  to_size(digits) else fail cursor.Error { offset: box.position(), kind: :too_large }
}

fn to_size(digits: [u8]) -> Size? {
  var number: Size = 0
  for byte in digits { number = try Size.of(i128(number) * 256 + byte) }
  number
}

// Most boxes begin with a version, and three bytes of flags.
fn read_version(edit box: Cursor) -> u32 { box.be32() >> 24 }

fn exif_id(iinf: [u8]) -> Int? {
  var entries = cursor.new(iinf)
  count_size = if read_version(edit entries) == 0 { 2 } else { 4 }
  for _ in 0..read_number(edit entries, count_size) {
    var entry = cursor.new(read_box(edit entries).1)
    id_size = if read_version(edit entry) < 3 { 2 } else { 4 }
    id = read_number(edit entry, id_size)
    _ = entry.be16()  // Its protection.
    if entry.rest.starts_with("Exif") { return id }
  }

  none
}

// An item is at `base` plus `offset`, in the file or in the `idat` box. A size of 0 is all the
// rest.
data Extent { is_in_idat: Bool, base: Int, offset: Int, size: Int }

// Returns none for an item that's in several pieces or in another file.
fn find_extent(iloc: [u8], wanted: Int) -> Extent? {
  var items = cursor.new(iloc)
  version = read_version(edit items)
  id_size = if version < 2 { 2 } else { 4 }

  // The box says how many bytes each kind of number takes.
  sizes = Int(items.be16())
  offset_size = sizes >> 12
  length_size = (sizes >> 8) & 15
  base_size = (sizes >> 4) & 15
  index_size = if version == 0 { 0 } else { sizes & 15 }

  for _ in 0..read_number(edit items, id_size) {
    id = read_number(edit items, id_size)
    method = if version == 0 { 0 } else { items.be16() & 15 }
    other_file = items.be16()
    base = read_number(edit items, base_size)
    count = Int(items.be16())
    var extents = cursor.new(items.bytes(count * (index_size + offset_size + length_size)))
    if id != wanted { continue }
    if count != 1 or method > 1 or other_file != 0 { return none }
    _ = extents.bytes(index_size)
    offset = read_number(edit extents, offset_size)
    size = read_number(edit extents, length_size)
    return Extent { is_in_idat: method == 1, base, offset, size }
  }

  none
}
