// Turns outside text, such as the scene "12/13", into the name of one file or folder.

import unicode

// A name that can't lead out of its folder, or into one below it.
pub type Name { pub readonly text: Text }
  claim not @text.bytes.has('/') and not @text.bytes.has('\\')
  claim @text != ".." and not @text.is_empty() and @text[0] != '.'

// Replaces with _ whatever isn't safe in a name, and drops the spaces around it.
pub fn Name.new(raw: Str) -> Name {
  claim result.text.size <= max(raw.size, 1)

  var text = ""
  for char in unicode.trim(raw).chars {
    // A dot at the start would hide the folder, or make it "..".
    if is_reserved(char) or (char == '.' and text.is_empty()) {
      text.push('_')
    } else {
      text.push_char(char)
    }
  }

  Name { text: if text.is_empty() { "_" } else { text } }
}

pub fn Name.with_prefix(self, prefix: Str) -> Name {
  proved require every byte in prefix.bytes { byte is '0'..='9' | '-' | '_' }
  claim result.text.bytes == prefix.bytes + @text.bytes

  Name { text: "{prefix}{@text}" }
}

// The path is made of exactly `depth` names. None is empty, has a backslash or starts with a dot,
// so none is "..".
pub spec fn is_safe_path(path: [u8], depth: Int) -> Bool {
  path.count(byte => byte == '/') == depth - 1
    and not path.has('\\')
    and path.size > 0
    and path[path.size - 1] != '/'
    and every i in 0..path.size {
      if i == 0 or path[i - 1] == '/' { path[i] != '.' and path[i] != '/' }
    }
}

// Besides the slashes, these are what Windows and the exFAT drives used on set refuse.
fn is_reserved(char: Char) -> Bool {
  char < ' ' or char is '/' | '\\' | ':' | '*' | '?' | '"' | '<' | '>' | '|'
}

// Two paths with the same key lead to the same place on a disk that ignores case, as a Mac's does.
pub fn path_key(path: Str) -> Text { unicode.name_key(path) }

pub fn last_in(path: Str) -> Str { path.cut_last('/').1 else path }

// Returns the rest of `path`, if it's below `folder`.
pub fn path_in(folder: Text?, path: Str) -> Str? {
  (try path.strip_prefix(try folder)).strip_prefix("/")
}

pub fn is_hidden(path: Str) -> Bool {
  // Only the last name in the path counts.
  claim result == any i in 0..path.size {
    path[i] == '.' and (i == 0 or path[i - 1] == '/') and not path.bytes[i..].has('/')
  }

  last_in(path).starts_with(".")
}
