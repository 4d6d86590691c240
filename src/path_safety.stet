// What would make a path harmful on a customer's machine, and the proofs that file_paths.stet's
// checks rule it out. On purpose, these specs share nothing with those checks.
import ./file_paths { has_drive_part, is_file_path }

// Whether the path, put after a folder's own on Unix or on Windows, names something below that
// folder. It knows nothing of links, or of the names that Windows keeps for devices, such as NUL.
// It rules out a drive letter, and leaves drive parts to `any_part_may_be_drive`.
pub spec fn stays_inside(path: [u8]) -> Bool {
  is_rooted = path.size == 0 or is_separator(path[0])
  starts_with_drive_letter = path.size >= 2 and path[1] == ':'
  is_cut_short = path.has(0)  // The system would read only what comes before the zero.

  // A name such as ".." or ".. " doesn't go down a level.
  always_descends = every from in 0..=path.size {
    every to in from..=path.size {
      is_name =
        (from == 0 or is_separator(path[from - 1])) and (to == path.size or is_separator(path[to]))
      if is_name {
        any at in from..to { path[at] != '.' and path[at] != ' ' }
      }
    }
  }

  not is_rooted and not starts_with_drive_letter and not is_cut_short and always_descends
}

// Whether Windows may take the path, or any part of it, to be on another drive. It takes any one
// character before a colon for a drive, however many bytes that has.
pub spec fn any_part_may_be_drive(path: [u8]) -> Bool {
  any from in 0..path.size { drive_part_begins_at(path, from) }
}

spec fn drive_part_begins_at(path: [u8], from: Int) -> Bool {
  require 0 <= from < path.size

  (from == 0 or is_separator(path[from - 1]))
    and path.get(from + utf8_width(path[from])) == some(':')
}

spec fn is_separator(byte: u8) -> Bool { byte is '/' | '\\' }

pub proof fn no_path_leads_out(path: Str) {
  require is_file_path(path)
  claim stays_inside(path.bytes)

  prove every from in 0..=path.size {
    every to in from..=path.size {
      if (from == 0 or path[from - 1] == '/') and (to == path.size or path[to] == '/') {
        any at in from..to { path[at] != '.' and path[at] != ' ' }
      }
    }
  } by {
    part_is_a_name(path.bytes, from, to)
  }
}

// What's between two slashes begins with one of the parts that `split` gives.
proof fn part_is_a_name(path: [u8], from: Int, to: Int) {
  require 0 <= from <= to <= path.size
  require (from == 0 or path[from - 1] == '/') and (to == path.size or path[to] == '/')
  require every part in path.parts('/') {
    any byte in part { byte != '.' and byte != ' ' }
  }

  claim any at in from..to { path[at] != '.' and path[at] != ' ' }

  if from > 0 {
    // Cutting the path at the slash before `from` leaves the later parts as they were.
    prove path == path[..from - 1] + ['/'] + path[from..]

    // So the parts of the whole are those before the slash, and then those after it.
    parts_join(path[..from - 1], '/', path[from..])
  }
}

pub proof fn no_drive_part_is_missed(path: Str) {
  require is_file_path(path)
  claim if not has_drive_part(path) { not any_part_may_be_drive(path.bytes) }

  found = has_drive_part(path)
  prove every from in 0..path.size {
    if drive_part_begins_at(path.bytes, from) { found or path[from] == '/' }
  } by {
    drive_is_in_a_part(path.bytes, from)
  }

  // No part is empty, so none begins with a slash.
  no_path_leads_out(path)
}

proof fn drive_is_in_a_part(path: [u8], from: Int) {
  require is_utf8(path), 0 <= from < path.size
  claim if drive_part_begins_at(path, from) and path[from] != '/' and not path.has('\\') {
    any part in path.parts('/') {
      part.size > 0 and utf8_whole(part, 0) and part.get(utf8_width(part[0])) == some(':')
    }
  }

  // One of the parts begins at `from`.
  if from > 0 and path[from - 1] == '/' { prove path == path[..from - 1] + ['/'] + path[from..] }

  // It begins with a whole character, so no slash cuts it off before the colon.
  if from == 0 or path[from - 1] == '/' { utf8_rest(path[from..]) }
}
