// Listings, which name the files of a release or of an installation, each with its SHA-256.
import error
import json { Json }

pub const max_files = 50_000

const max_path_bytes = 1024

// A path below the product's folder. Each has one spelling, so paths can be compared as text.
pub type FilePath = Text
  where is_file_path(it),
    "must be a relative path of up to 1024 bytes, with / between its parts and no . or .. part"

pub type Digest = Text where is_digest(it), "must be 64 lower-case hex digits"

pub data Entry is Json { path: FilePath, sha256: Digest }

pub type Listing = List<Entry> where it.size <= max_files, "can have at most 50000 files"

// Whether the path, put after a folder's own on Unix or on Windows, names something below that
// folder. This says what would do harm, and on purpose shares nothing with `is_file_path`.
// It knows nothing of links, or of the names that Windows keeps for devices, such as NUL, and only
// of the plainest drives. `may_change_drive` has the rest, which older releases may list.
pub spec fn stays_inside(path: [u8]) -> Bool {
  is_rooted = path.size == 0 or is_separator(path[0])
  has_drive = path.size >= 2 and path[1] == ':'
  is_cut_short = path.has(0)  // The system would read only what comes before the zero.

  // A name such as ".." or ".. " doesn't go down a level.
  always_descends = every from in 0..=path.size {
    every to in from..=path.size {
      is_name =
        (from == 0 or is_separator(path[from - 1])) and (to == path.size or is_separator(path[to]))
      if is_name {
        any at in from..to { path[at] != '.' and path[at] != ' ' }
      }
    }
  }

  not is_rooted and not has_drive and not is_cut_short and always_descends
}

// Whether Windows may take the path, or any part of it, to be on another drive. It takes any one
// character before a colon for a drive, however many bytes that has.
pub spec fn may_change_drive(path: [u8]) -> Bool {
  any from in 0..path.size { begins_drive(path, from) }
}

spec fn begins_drive(path: [u8], from: Int) -> Bool {
  require 0 <= from < path.size

  (from == 0 or is_separator(path[from - 1]))
    and path.get(from + utf8_width(path[from])) == some(':')
}

spec fn is_separator(byte: u8) -> Bool { byte is '/' | '\\' }

pub proof fn no_path_leads_out(path: Str) {
  require is_file_path(path)
  claim stays_inside(path.bytes)

  prove every from in 0..=path.size {
    every to in from..=path.size {
      if (from == 0 or path[from - 1] == '/') and (to == path.size or path[to] == '/') {
        any at in from..to { path[at] != '.' and path[at] != ' ' }
      }
    }
  } by {
    part_is_a_name(path.bytes, from, to)
  }
}

// What's between two slashes begins with one of the parts that `split` gives.
proof fn part_is_a_name(path: [u8], from: Int, to: Int) {
  require 0 <= from <= to <= path.size
  require (from == 0 or path[from - 1] == '/') and (to == path.size or path[to] == '/')
  require every part in path.parts('/') {
    any byte in part { byte != '.' and byte != ' ' }
  }

  claim any at in from..to { path[at] != '.' and path[at] != ' ' }

  if from > 0 {
    // Cutting the path at the slash before `from` leaves the later parts as they were.
    prove path == path[..from - 1] + ['/'] + path[from..]

    // So the parts of the whole are those before the slash, and then those after it.
    parts_join(path[..from - 1], '/', path[from..])
  }
}

pub fn is_file_path(path: Str) -> Bool {
  has_drive_letter = path.get(1) == some(':')
  path.size <= max_path_bytes
    and not has_drive_letter
    and path.bytes.all(byte => byte >= ' ' and byte != 0x7f and byte != '\\')
    and path.split('/').all(part => is_path_part(part))
}

// Windows drops the dots and spaces at the end of a name, so ".. " is refused along with "..".
fn is_path_part(part: Str) -> Bool { part.bytes.any(byte => byte != '.' and byte != ' ') }

// A FilePath may still have one, since a customer's folder or an older release may.
pub fn has_drive_part(path: Str) -> Bool {
  claim if is_file_path(path) and not result { not may_change_drive(path.bytes) }

  found = path.split('/').any(part => is_drive(part.bytes))
  prove every from in 0..path.size {
    if is_file_path(path) and begins_drive(path.bytes, from) { found or path[from] == '/' }
  } by {
    drive_is_in_a_part(path.bytes, from)
  }

  // No part is empty, so none begins with a slash.
  prove if is_file_path(path) { stays_inside(path.bytes) } by { no_path_leads_out(path) }
  found
}

proof fn drive_is_in_a_part(path: [u8], from: Int) {
  require is_utf8(path), 0 <= from < path.size
  claim if begins_drive(path, from) and path[from] != '/' and not path.has('\\') {
    any part in path.parts('/') {
      part.size > 0 and utf8_whole(part, 0) and part.get(utf8_width(part[0])) == some(':')
    }
  }

  // One of the parts begins at `from`.
  if from > 0 and path[from - 1] == '/' { prove path == path[..from - 1] + ['/'] + path[from..] }

  // It begins with a whole character, so no slash cuts it off before the colon.
  if from == 0 or path[from - 1] == '/' { utf8_rest(path[from..]) }
}

fn is_drive(part: [u8]) -> Bool {
  part.decode_char(0) is some((_, width)) and part.get(width) == some(':')
}

// Fails with 400 if a Windows agent could write one of these files to another drive.
pub fn check_drives(entries: [Entry]) {
  claim succeeds == every entry in entries { not has_drive_part(entry.path) }

  if entries.find_where(entry => has_drive_part(entry.path)) is some(index) {
    fail error.bad_request(
      "files[{index}] could name a drive: a part of its path has : as its second character",
      code: "path_names_drive",
    )
  }
}

fn is_digest(text: Str) -> Bool {
  text.size == 64 and text.bytes.all(byte => byte is '0'..='9' | 'a'..='f')
}

// Fails with 400 unless one folder could hold all of these files at once.
pub fn check_paths(entries: [Entry]) {
  var paths = Set<Text>()
  for index, entry in entries {
    if paths.has(entry.path) {
      fail error.bad_request("files[{index}] repeats an earlier path", code: "path_clash")
    }

    paths.add(entry.path)
  }

  for index, entry in entries {
    if folders_of(entry.path).any(folder => paths.has(folder)) {
      fail error.bad_request("files[{index}] is inside another file", code: "path_clash")
    }
  }
}

spec fn is_inside(path: [u8], folder: [u8]) -> Bool {
  folder.size < path.size and path[..folder.size] == folder and path[folder.size] == '/'
}

// For "a/b/c" these are "a" and "a/b".
pub fn folders_of(path: Str) -> List<Str> {
  claim every folder in result { is_inside(path.bytes, folder.bytes) }
  claim every at in 0..path.size {
    if path[at] == '/' {
      any folder in result { folder.bytes == path.bytes[..at] }
    }
  }

  var folders = List<Str>(), rest = path
  while rest.cut_last('/') is (folder, some(_)) {
    invariant rest.bytes.is_prefix_of(path.bytes)
    invariant every at in rest.size..path.size {
      if path[at] == '/' {
        any known in folders { known.bytes == path.bytes[..at] }
      }
    }

    folders.push(folder)
    rest = folder
  }

  folders
}
