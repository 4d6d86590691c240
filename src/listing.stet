// Listings, which name the files of a release or of an installation, each with its SHA-256.
import error
import json { Json }

pub const max_files = 50_000

const max_path_bytes = 1024

// A path below the product's folder. Each has one spelling, so paths can be compared as text.
pub type FilePath = Text
  where is_file_path(it),
    "must be a relative path of up to 1024 bytes, with / between its parts and no . or .. part"

pub type Digest = Text where is_digest(it), "must be 64 lower-case hex digits"

pub data Entry is Json { path: FilePath, sha256: Digest }

pub type Listing = List<Entry> where it.size <= max_files, "can have at most 50000 files"

fn is_file_path(path: Str) -> Bool {
  has_drive_letter = path.get(1) == some(':')
  path.size <= max_path_bytes
    and not has_drive_letter
    and path.bytes.all(byte => byte >= ' ' and byte != 0x7f and byte != '\\')
    and path.split('/').all(part => is_path_part(part))
}

// Windows drops the dots and spaces at the end of a name, so ".. " is refused along with "..".
fn is_path_part(part: Str) -> Bool { part.bytes.any(byte => byte != '.' and byte != ' ') }

fn is_digest(text: Str) -> Bool {
  text.size == 64 and text.bytes.all(byte => byte is '0'..='9' | 'a'..='f')
}

// Fails with 400 unless one folder could hold all of these files at once.
pub fn check_paths(entries: [Entry]) {
  var paths = Set<Text>()
  for index, entry in entries {
    if paths.has(entry.path) {
      fail error.bad_request("files[{index}] repeats an earlier path", code: "path_clash")
    }

    paths.add(entry.path)
  }

  for index, entry in entries {
    if folders_of(entry.path).any(folder => paths.has(folder)) {
      fail error.bad_request("files[{index}] is inside another file", code: "path_clash")
    }
  }
}

// For "a/b/c" these are "a" and "a/b".
pub fn folders_of(path: Str) -> List<Str> {
  var folders = List<Str>(), rest = path
  while rest.cut_last('/') is (folder, some(_)) {
    folders.push(folder)
    rest = folder
  }

  folders
}
