// Looks up names in the caller's folders. A damaged disk can list a name that it can't look up.

import grants
import io

// The call was canceled or ran out of time, or something else is using the file. None of those
// means that the file is damaged, so they mustn't be reported as its fault.
pub fn is_canceled_or_busy(error: io.Error) -> Bool { error.reason is :canceled | :busy }

pub fn is_same(first: io.Stat?, second: io.Stat?) -> Bool {
  first is some(a) and second is some(b) and a.is_same_file(b)
}

// What a walk found, sorted by path, and an error for each name that it couldn't look up.
pub data Walk { entries: List<io.Entry>, failures: List<io.Error> = [] }

// Returns none unless the walk came across this file or folder.
pub fn Walk.path_of(self, stat: io.Stat?) -> Text? {
  (try @entries.first_where(entry => is_same(entry.stat, stat))).name
}

// Returns a failure for each of these paths that the walk didn't find. If it saw none, the lookup
// said that the name was missing, which a walk passes over.
pub fn Walk.failures_among(self, paths: [Text]) -> List<io.Error> {
  claim every path: Text {
    result.count(failure => failure.path == path)
      == if @entries.any(entry => entry.name == path) {
        0
      } else {
        paths.count(other => other == path)
      }
  }

  found = Set.of(@entries.map(entry => entry.name[..]))
  reasons = Map.of(@failures, failure => (failure.path, failure.reason))
  lost = paths.filter(path => not found.has(path))
  lost.map(path => io.Error { path, reason: reasons.get(path) else :missing })
}

// Like `Readable.walk`, but it goes on past a name that can't be looked up. That takes a second
// walk, so `enter` may be asked about a folder twice.
pub fn walk(top: grants.Readable, enter: fn(Str) -> Bool fails io.Error) -> Walk {
  // Unless something fails, it's just what the library's walk finds.
  claim if succeeds {
    grants.Readable.walk returned result.entries or grants.Readable.walk failed _
  }

  // The second walk mustn't hide a failure of `enter`, since it may not come to the same folder.
  var has_enter_failed = false
  entries = top.walk(folder => enter(folder) catch e {
    has_enter_failed = true
    fail e
  }) catch e {
    if has_enter_failed or is_canceled_or_busy(e) { fail e }
    return walk_past_damage(top, enter)
  }

  Walk { entries }
}

fn walk_past_damage(top: grants.Readable, enter: fn(Str) -> Bool fails io.Error) -> Walk {
  var found = Walk { entries: [] }
  var folders: List<Text> = ["."]
  while folders.pop() is some(folder) {
    for name in top.list_names(folder) {
      path = if folder == "." { name } else { "{folder}/{name}" }
      looked_up = top.stat(path) catch e {
        if is_canceled_or_busy(e) { fail e }
        found.failures.push(io.Error { path, reason: e.reason })
        continue
      }

      stat = looked_up else continue
      if stat.kind == :folder and enter(path) { folders.push(path) }
      found.entries.push(io.Entry { name: path, stat })
    }
  }

  found.entries.sort_by(entry => entry.name[..])
  found
}

// What the names in a path are, from the top down to the first that's missing or isn't a folder.
pub data Route { steps: List<io.Entry> }

// This asks the disk, since only that knows which file a name in another case leads to.
pub fn route_to(top: grants.Readable, path: Str) -> Route {
  var steps = List<io.Entry>()
  parts = path.split('/').list()
  for depth in 1..=parts.size {
    name = parts[..depth].join("/")

    // Nothing has a name that the disk refuses, such as one that's too long.
    looked_up = top.stat(name) catch io.Error { reason: :invalid, .. } { none }
    stat = looked_up else break
    steps.push(io.Entry { name, stat })
    if stat.kind != :folder { break }
  }

  Route { steps }
}

// Returns the path of the link that it goes through or ends at, if there is one.
pub fn Route.link(self) -> Text? {
  claim (result is none) == every step in @steps { step.stat.kind != :link }

  (try @steps.first_where(step => step.stat.kind == :link)).name
}

pub fn Route.goes_through(self, folder: io.Stat?) -> Bool {
  @steps.any(step => is_same(step.stat, folder))
}

// The names in this path were looked up, and none was a link.
pub spec fn has_no_link(top: grants.Readable, path: Str) -> Bool {
  any route_to(handle, looked_up) returned route {
    identical(handle, top) and looked_up == path and route.link() is none
  }
}
