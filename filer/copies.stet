// Finds the copy that a photo has in the tree, or saves one. Each `name` that comes with a `Shot`
// is that photo's `copy_name`.

import grants
import io
import ./choices { Shot }
import ./clocks { camera_of }
import ./copy_names { copy_path, key_of, keys_of_copy, keys_of_file, timed_name }
import ./lookups
import ./names { Name }
import ./placement { Placement, Reason }
import ./schedule { Look }
import ./time_prefix
import ./tree as trees

// What one call knows of the tree. It's only true while that call holds the lock.
pub type Copies {
  // Whether a photo already had a copy, in any folder.
  earlier: Index,

  // What that copy is called in a look's folder. Each is listed at its first photo, and by the
  // look's own path, since `earlier` may have the folder in another case.
  look_folders: Map<Look, Index> = Map(),

  // Where this call has filed a photo, so that its identical files share that copy.
  filed: Map<(Text?, Text), Text> = Map(),
}

// Files of one camera whose copies' names would differ only in case are one photo, even where the
// disk would take a copy of each.
fn identity(shot: Shot) -> (Text?, Text) { (camera_of(shot.path), shot.copy_key) }

// Searches the whole tree, apart from its hidden folders. The photo folder may be inside it.
pub fn Copies.find(tree: grants.Readable, photo_folder: io.Stat?) -> Copies {
  // No file that the walk finds is forgotten.
  claim if succeeds {
    any lookups.walk(_, _) returned found { result.earlier.knows_all(found.entries) }
  }

  found = lookups.walk(tree, folder => not names.is_hidden(folder))
  cards = found.path_of(photo_folder)
  var earlier = Index {}
  for index, entry in found.entries {
    invariant earlier.knows_all(found.entries[..index])

    if entry.stat.kind == :file { earlier.add(entry.name) }
  }

  for failure in found.failures {
    path = failure.path
    if trees.is_own_file(path) {
      earlier.add(path)
    } else if not names.is_hidden(path) and names.path_in(cards, path) is none {
      // It could be a folder of copies, whose photos would then be filed a second time.
      fail failure
    }
  }

  Copies { earlier }
}

// Returns the path of a copy of this photo, in whichever folder, if it has one.
pub fn Copies.path_of(self, shot: Shot, name: Name) -> Text? {
  claim (result is none)
    == (not @filed.has(identity(shot)) and @earlier.files_named(name).is_empty())

  @filed.get(identity(shot)) else @earlier.files_named(name).first()
}

// Returns the path of this photo's copy in its look's folder, and saves one if it has none. It
// fails with a `Reason` if the copy is in another folder, or something else has its path.
pub fn Copies.keep_or_save(
  edit self,
  tree: grants.Writable,
  shot: Shot,
  name: Name,
  contents: [u8],
  placed: Placement,
) -> Text {
  // Filing one photo never forgets another's earlier copy.
  claim identical(@earlier, old @earlier)

  look = placed.look
  timed = timed_name(placed.corrected, name)
  expected = @expected_name(tree.readable, look, shot, name, timed)
  at_expected = look_up(tree.readable, look, expected)
  if at_expected?.stat.kind != :file and @path_of(shot, name) is some(elsewhere) {
    fail Reason.filed_elsewhere(elsewhere)
  }

  // A new copy is always named `timed`. That may not be the name just tried, so it's tried too.
  found = at_expected else look_up(tree.readable, look, timed)
  path = if found is some(file) {
    keep(tree, look, file, contents)
  } else {
    save(tree, look, timed, contents)
  }

  @filed[identity(shot)] = path
  path
}

// Returns the name to look for this photo's copy under. That's `timed`, unless its look's folder
// has it with another time, with none, or in another case, since a copy keeps its name.
fn Copies.expected_name(
  edit self,
  tree: grants.Readable,
  look: Look,
  shot: Shot,
  name: Name,
  timed: Name,
) -> Name {
  claim if succeeds and (old @filed).get(identity(shot)) is some(shared) {
    result == Name(names.last_in(shared))
  }

  if @filed.get(identity(shot)) is some(path) { return Name(names.last_in(path)) }
  alike = @look_folders.get_or_insert_by(look, () => list_folder(tree, look)).files_named(name)
  first = alike.first() else return timed
  if alike.has(timed.text) { return timed }
  if alike.has(name.text) { return name }
  if alike.first_where(found => copy_names.is_from_camera_of(shot.path, found)) is some(own) {
    return Name(own)
  }

  // Its camera is spelled another way, and only the disk knows whether that's the same name.
  copy_names.with_time_of(first, name)
}

// Returns what has this name in the look's folder. If that can't be looked up, the path is taken.
// This asks the disk, since only that knows whether 12/ANNA and 12/Anna are the same folder.
fn look_up(tree: grants.Readable, look: Look, name: Name) -> io.Entry? {
  path = copy_path(look, name)
  stat = tree.stat(path) catch e {
    if lookups.is_canceled_or_busy(e) { fail e }

    // Unless the folder has such a name, it's the folder or the disk that's at fault.
    if not list_folder(tree, look).first_by_key.has(key_of(path)) { fail e }
    fail Reason.path_taken(path)
  }

  io.Entry { name: path, stat: try stat }
}

// Returns the path of what was found, if it's an exact copy. Otherwise that path is taken.
fn keep(tree: grants.Writable, look: Look, found: io.Entry, contents: [u8]) -> Text {
  claim before grants.Readable.read(_, _, max_bytes) { max_bytes == contents.size }

  if found.stat.kind != :file or not holds(tree.readable, found.name, contents) {
    fail Reason.path_taken(found.name)
  }

  // Whoever saved it may not have made it durable, or its folders.
  tree.make_folders(look.folder())
  tree.sync_parent(found.name)
  found.name
}

// A copy's name isn't enough to go by, since it may have been cut short or written over. So a file
// that can't be read doesn't count either.
fn holds(tree: grants.Readable, path: Str, contents: [u8]) -> Bool {
  found = tree.read(path, max_bytes: contents.size) catch e {
    if lookups.is_canceled_or_busy(e) { fail e }
    return false
  }

  found == contents
}

// Saves a whole copy or none, and returns its path. It never replaces anything.
fn save(tree: grants.Writable, look: Look, name: Name, contents: [u8]) -> Text {
  path = copy_path(look, name)
  tree.make_folders(look.folder())
  tree.save_new(path, contents)
  path
}

// Files, by the photos that their names say they're copies of. A copy's name may start with any
// time, or with none if an older version saved it.
type Index {
  first_by_key: Map<Text, Text> = Map(),

  // Few keys have a second file, and a list for every key made a large tree 6% slower to search.
  others_by_key: Map<Text, List<Text>> = Map(),
}

fn Index.add(edit self, path: Str) {
  claim @knows(path)
  claim every key, _ in old @first_by_key { @first_by_key.has(key) }

  for key in keys_of_file(path) {
    if @first_by_key.has(key) {
      @others_by_key.get_or_insert(key, []).push(path)
    } else {
      @first_by_key[key] = path
    }
  }
}

// Returns those that are named as this copy is, in the order that they were added.
fn Index.files_named(self, name: Name) -> List<Text> {
  keys_of_copy(name).flat_map(key => {
    first = @first_by_key.get(key) else return []
    [first].list() + (@others_by_key.get(key) else [])
  })
}

// It has every name in the look's folder, even one that isn't a file's.
fn list_folder(tree: grants.Readable, look: Look) -> Index {
  found = tree.list_names(look.folder()) catch io.Error { reason: :missing | :not_folder, .. } {
    return Index {}
  }

  var index = Index {}
  for name in found { index.add(name) }
  index
}

spec fn Index.knows(self, path: Str) -> Bool {
  @first_by_key.has(key_of(path)) and @first_by_key.has(time_prefix.split(key_of(path)).1)
}

spec fn Index.knows_all(self, entries: [io.Entry]) -> Bool {
  every entry in entries { entry.stat.kind != :file or @knows(entry.name) }
}
