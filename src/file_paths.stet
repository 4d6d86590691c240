// The paths of a product's files. path_safety.stet proves that those which pass do no harm.
//
// Windows can find a drive in a path in two ways, and each has its own check:
// - A *drive letter* begins the whole path, as in "C:/a". No FilePath has one.
// - A *drive part* is any part with a colon for its second character, as in "a/C:b" or "é:/a". A
//   new release can't list one. A FilePath may have one, since a customer's folder or an older
//   release may.
import ./path_safety

const max_path_bytes = 1024

// A path below the product's folder. Each has one spelling, so paths can be compared as text.
pub type FilePath = Text
  where is_file_path(it),
    "must be a relative path of up to 1024 bytes, with / between its parts and no . or .. part"

pub fn is_file_path(path: Str) -> Bool {
  path.size <= max_path_bytes
    and not has_drive_letter(path)
    and path.bytes.all(byte => byte >= ' ' and byte != 0x7f and byte != '\\')
    and path.split('/').all(part => is_path_part(part))
}

// Windows drops the dots and spaces at the end of a name, so ".. " is refused along with "..".
fn is_path_part(part: Str) -> Bool { part.bytes.any(byte => byte != '.' and byte != ' ') }

// What the store requires of each new file's path.
pub fn is_safe_to_release(path: Str) -> Bool {
  claim if result {
    path_safety.stays_inside(path.bytes) and not path_safety.any_part_may_be_drive(path.bytes)
  } by {
    path_safety.no_path_leads_out(path)
    path_safety.no_drive_part_is_missed(path)
  }

  is_file_path(path) and not has_drive_part(path)
}

fn has_drive_letter(path: Str) -> Bool { path.get(1) == some(':') }

pub fn has_drive_part(path: Str) -> Bool { path.split('/').any(part => is_drive_part(part.bytes)) }

fn is_drive_part(part: [u8]) -> Bool {
  part.decode_char(0) is some((_, width)) and part.get(width) == some(':')
}

spec fn is_inside(path: [u8], folder: [u8]) -> Bool {
  folder.size < path.size and path[..folder.size] == folder and path[folder.size] == '/'
}

// For "a/b/c" these are "a" and "a/b".
pub fn folders_of(path: Str) -> List<Str> {
  claim every folder in result { is_inside(path.bytes, folder.bytes) }
  claim every at in 0..path.size {
    if path[at] == '/' {
      any folder in result { folder.bytes == path.bytes[..at] }
    }
  }

  var folders = List<Str>(), rest = path
  while rest.cut_last('/') is (folder, some(_)) {
    invariant rest.bytes.is_prefix_of(path.bytes)
    invariant every at in rest.size..path.size {
      if path[at] == '/' {
        any known in folders { known.bytes == path.bytes[..at] }
      }
    }

    folders.push(folder)
    rest = folder
  }

  folders
}
