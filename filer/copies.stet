// Finds the copy that a photo has in the tree, or saves one.

import grants
import io
import ./clocks
import ./copy_names { copy_path, key_of, keys_of_copy, keys_of_file }
import ./lookups
import ./names { Name }
import ./placement { Reason }
import ./schedule { Look }
import ./time_prefix
import ./tree as trees

// Files that are already in the tree. A copy's name says which photo it's of. It may start with
// any time, or with none if an older version saved it.
pub type EarlierCopies { path_by_name: Map<Text, Text> }

// Returns all that were there before this run. The photo folder may be inside the tree.
pub fn EarlierCopies.find(tree: grants.Readable, photo_folder: io.Stat? = none) -> EarlierCopies {
  // No file that the walk finds is forgotten.
  claim if succeeds {
    any lookups.walk(_, _) returned found { result.knows_all(found.entries) }
  }

  found = lookups.walk(tree, folder => not names.is_hidden(folder))
  cards = found.path_of(photo_folder)
  var earlier = EarlierCopies { path_by_name: Map() }
  for index, entry in found.entries {
    invariant earlier.knows_all(found.entries[..index])

    if entry.stat.kind == :file { earlier.add(entry.name) }
  }

  for path, reason in found.failures {
    if trees.is_own_file(path) {
      earlier.add(path)
    } else if not names.is_hidden(path) and names.path_in(cards, path) is none {
      // It could be a folder of copies, whose photos would then be filed a second time.
      fail io.Error { path, reason }
    }
  }

  earlier
}

fn EarlierCopies.add(edit self, path: Str) {
  claim is_known(path, @path_by_name)
  claim every key, _ in old @path_by_name { @path_by_name.has(key) }

  for key in keys_of_file(path) {
    if not @path_by_name.has(key) { @path_by_name[key] = path }
  }
}

spec fn EarlierCopies.knows_all(self, entries: [io.Entry]) -> Bool {
  every entry in entries {
    entry.stat.kind != :file or is_known(entry.name, @path_by_name)
  }
}

spec fn is_known(path: Str, path_by_name: Map<Text, Text>) -> Bool {
  path_by_name.has(key_of(path)) and path_by_name.has(time_prefix.split(key_of(path)).1)
}

// Returns the path of a copy with this name, if there is one.
pub fn EarlierCopies.path_of(self, name: Name) -> Text? {
  @path_by_name.get(try keys_of_copy(name).first_where(key => @path_by_name.has(key)))
}

// The copies that one call has filed. Files of one camera whose copies' names would differ only in
// case are one photo, even where the disk would take a copy of each.
pub type FiledCopies { path_by_photo: Map<(Text?, Text), Text> = Map() }

pub fn FiledCopies.new() -> FiledCopies { FiledCopies {} }

pub fn FiledCopies.add(edit self, photo: Str, name: Name, path: Str) {
  @path_by_photo[(clocks.camera_of(photo), key_of(name.text))] = path
}

pub fn FiledCopies.path_of(self, photo: Str, name: Name) -> Text? {
  @path_by_photo.get((clocks.camera_of(photo), key_of(name.text)))
}

// The names in each look's folder, by their keys. A folder is listed at its first photo, and by
// the look's own path, since the search of the tree may have it in another case.
pub type LookFolders { listings: Map<Look, Map<Text, List<Text>>> = Map() }

pub fn LookFolders.new() -> LookFolders { LookFolders {} }

// Returns the name to look for this photo's copy under, which is `timed` unless the folder has it
// with another time, with none, or in another case.
pub fn LookFolders.name_in(
  edit self,
  tree: grants.Readable,
  look: Look,
  photo: Str,
  name: Name,
  timed: Name,
) -> Name {
  listing = @listings.get_or_insert_by(look, () => list_by_key(tree, look))
  alike = keys_of_copy(name).flat_map(key => listing.get(key) else [])
  first = alike.first() else return timed
  if alike.has(timed.text) { return timed }
  if alike.has(name.text) { return name }
  if alike.first_where(found => copy_names.is_from_camera_of(photo, found)) is some(own) {
    return Name(own)
  }

  // Its camera is spelled another way, and only the disk knows whether that's the same name.
  copy_names.with_time_of(first, name)
}

fn list_by_key(tree: grants.Readable, look: Look) -> Map<Text, List<Text>> {
  found = tree.list_names(look.folder()) catch io.Error { reason: :missing | :not_folder, .. } {
    return Map()
  }

  var listing = Map<Text, List<Text>>()
  for name in found {
    for key in keys_of_file(name) { listing.get_or_insert(key, []).push(name) }
  }

  listing
}

// This asks the disk, since only that knows whether 12/ANNA and 12/Anna are the same folder.
pub fn has_copy(tree: grants.Readable, look: Look, name: Name) -> Bool {
  look_up(tree, look, name)?.kind == :file
}

// Returns what has this name in the look's folder. If that can't be looked up, the path is taken.
fn look_up(tree: grants.Readable, look: Look, name: Name) -> io.Stat? {
  path = copy_path(look, name)
  tree.stat(path) catch e {
    if lookups.is_out_of_time(e) { fail e }

    // Unless the folder has such a name, it's the folder or the disk that's at fault.
    if not list_by_key(tree, look).has(key_of(path)) { fail e }
    fail Reason.path_taken(path)
  }
}

// Saves a whole copy or none, and returns its path in the tree. It never replaces anything.
pub fn save_copy(tree: grants.Writable, look: Look, name: Name, contents: [u8]) -> Text {
  path = copy_path(look, name)
  tree.make_folders(look.folder())
  if keep_copy(tree, look, name, contents) is none { tree.save_new(path, contents) }
  path
}

// Returns the path of the exact copy that has this name, or none if nothing has it.
pub fn keep_copy(tree: grants.Writable, look: Look, name: Name, contents: [u8]) -> Text? {
  claim before grants.Readable.read(_, _, max_bytes) { max_bytes == contents.size }

  path = copy_path(look, name)
  found = try look_up(tree.readable, look, name)
  if found.kind != :file or not holds(tree.readable, path, contents) {
    fail Reason.path_taken(path)
  }

  // Whoever saved it may not have made it durable, or its folders.
  tree.make_folders(look.folder())
  tree.sync_parent(path)
  path
}

// A copy's name isn't enough to go by, since it may have been cut short or written over. So a file
// that can't be read doesn't count either.
fn holds(tree: grants.Readable, path: Str, contents: [u8]) -> Bool {
  found = tree.read(path, max_bytes: contents.size) catch e {
    if lookups.is_out_of_time(e) { fail e }
    return false
  }

  found == contents
}
