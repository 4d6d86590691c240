// The marks by which release staff say which paths are customer settings. A mark is either a file's
// path, or a folder's path and a final slash, which covers everything below that folder.
import error
import ./file_paths
import ./listing { Entry }
import ./spelling

spec fn covers(mark: [u8], path: [u8]) -> Bool {
  mark == path or (mark.last() == some('/') and mark.is_prefix_of(path))
}

pub spec fn is_marked(path: [u8], marks: [Text]) -> Bool {
  any mark in marks { covers(mark.bytes, path) }
}

// Whether a look-alike of one of the marks would cover the path. A mark is its own look-alike.
pub spec fn may_be_settings(path: Str, marks: [Text]) -> Bool {
  any mark in marks {
    any other: Text {
      spelling.look_alike(other, mark) and covers(other.bytes, path.bytes)
    }
  }
}

spec fn is_used(mark: [u8], entries: [Entry]) -> Bool {
  any entry in entries { covers(mark, entry.path.bytes) }
}

// Returns the paths of the entries that are marked. A mark that covers none fails with 400, because
// a mistyped one would leave the customer's real settings to be overwritten.
pub fn marked_paths(entries: [Entry], marks: [Text]) -> Set<Text> {
  claim if succeeds {
    every entry in entries { result.has(entry.path) == is_marked(entry.path.bytes, marks) }
  }

  claim succeeds == every mark in marks { is_used(mark.bytes, entries) }

  given = Set.of(marks)
  var paths = Set<Text>(), used = Set<Text>()
  for done, entry in entries {
    invariant every path in paths { is_marked(path.bytes, marks) }
    invariant every earlier in entries[..done] {
      if is_marked(earlier.path.bytes, marks) { paths.has(earlier.path) }
    }

    invariant every mark in marks { used.has(mark) == is_used(mark.bytes, entries[..done]) }

    covering = marks_covering(entry.path)
    spec used_before = used
    spec paths_before = paths
    for tried, mark in covering {
      invariant every other: Text {
        used.has(other)
          == (used_before.has(other) or (given.has(other) and covering[..tried].has(other)))
      }

      invariant every path: Text {
        if paths_before.has(path) { paths.has(path) }
      }

      invariant every other in covering[..tried] {
        if given.has(other) { paths.has(entry.path) }
      }

      if given.has(mark) {
        paths.add(entry.path)
        used.add(mark)
      }
    }
  }

  if marks.find_where(mark => not used.has(mark)) is some(index) {
    fail error.bad_request(
      "settings[{index}] covers no listed file (a folder needs a final slash)",
      code: "unused_mark",
    )
  }

  paths
}

// A file that isn't marked, and a mark whose look-alike would cover it.
pub data LookAlike { file_index: Int, mark_index: Int }

pub fn LookAlike.refusal(self) -> error.Error {
  error.bad_request(
    "files[{@file_index}] looks like part of settings[{@mark_index}], so rename it or mark it too",
    code: "settings_look_alike",
  )
}

// Finds the first such file. `marked` has the paths that the marks themselves cover.
pub fn find_look_alike(entries: [Entry], marks: [Text], marked: Set<Text>) -> LookAlike? {
  // No file is missed that comes before the one that's found, if any is.
  claim every entry in entries[..result?.file_index else entries.size] {
    if may_be_settings(entry.path, marks) { marked.has(entry.path) }
  }

  claim if result is some(found) {
    path = entries[found.file_index].path
    not marked.has(path)
      and covers(spelling.key(marks[found.mark_index]).bytes, spelling.key(path).bytes)
  }

  var index_by_key = Map<Text, Int>()
  for index, mark in marks {
    invariant every earlier in marks[..index] { index_by_key.has(spelling.key(earlier)) }
    invariant every key, at in index_by_key { 0 <= at < index and key == spelling.key(marks[at]) }

    _ = index_by_key.get_or_insert(spelling.key(mark), index)
  }

  for file_index, entry in entries {
    if marked.has(entry.path) { continue }
    covering = marks_covering(spelling.key(entry.path))
    alike = covering.filter_map(key => index_by_key.get(key))
    if alike.min() is some(mark_index) { return LookAlike { file_index, mark_index } }

    // Whatever covers the path has a key that covers the path's key, and so it has been tried.
    prove every other: Text {
      if covers(other.bytes, entry.path.bytes) and spelling.key(other) returns key {
        covering.has(key)
      }
    } by {
      if other != entry.path and covers(other.bytes, entry.path.bytes) {
        spelling.keys_keep_folders(other, entry.path)
      }
    }
  }

  none
}

fn marks_covering(path: Str) -> List<Text> {
  claim every mark: Text { result.has(mark) == covers(mark.bytes, path.bytes) }

  var covering = file_paths.folders_of(path).map(folder => "{folder}/")
  covering.push(path)
  covering
}
