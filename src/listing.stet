// Listings, which name the files of a release or of an installation, each with its SHA-256.
import error
import json { Json }
import ./file_paths { FilePath, folders_of, has_drive_part }

pub const max_files = 50_000

pub type Digest = Text where is_digest(it), "must be 64 lower-case hex digits"

fn is_digest(text: Str) -> Bool {
  text.size == 64 and text.bytes.all(byte => byte is '0'..='9' | 'a'..='f')
}

pub data Entry is Json { path: FilePath, sha256: Digest }

pub type Listing = List<Entry> where it.size <= max_files, "can have at most 50000 files"

// Fails with 400 unless one folder could hold all of these files at once.
pub fn check_paths(entries: [Entry]) {
  var paths = Set<Text>()
  for index, entry in entries {
    if paths.has(entry.path) {
      fail error.bad_request("files[{index}] repeats an earlier path", code: "path_clash")
    }

    paths.add(entry.path)
  }

  for index, entry in entries {
    if folders_of(entry.path).any(folder => paths.has(folder)) {
      fail error.bad_request("files[{index}] is inside another file", code: "path_clash")
    }
  }
}

// Fails with 400 if a Windows agent could write one of these files to another drive.
pub fn check_drive_parts(entries: [Entry]) {
  claim succeeds == every entry in entries { not has_drive_part(entry.path) }
  claim if succeeds {
    every entry in entries { file_paths.is_safe_to_release(entry.path) }
  }

  if entries.find_where(entry => has_drive_part(entry.path)) is some(index) {
    fail error.bad_request(
      "files[{index}] could name a drive: a part of its path has : as its second character",
      code: "path_names_drive",
    )
  }
}
