// The marks by which release staff say which paths are customer settings. A mark is either a file's
// path, or a folder's path and a final slash, which covers everything below that folder.
import error
import ./listing { Entry }
import ./spelling

spec fn covers(mark: [u8], path: [u8]) -> Bool {
  mark == path or (mark.last() == some('/') and mark.is_prefix_of(path))
}

pub spec fn is_marked(path: [u8], marks: [Text]) -> Bool {
  any mark in marks { covers(mark.bytes, path) }
}

// Whether a look-alike of one of the marks would cover the path. A mark is its own look-alike.
pub spec fn may_be_settings(path: Str, marks: [Text]) -> Bool {
  any mark in marks {
    any other: Text {
      spelling.look_alike(other, mark) and covers(other.bytes, path.bytes)
    }
  }
}

spec fn is_used(mark: [u8], entries: [Entry]) -> Bool {
  any entry in entries { covers(mark, entry.path.bytes) }
}

// Returns the paths of the entries that are marked. A mark that covers none fails with 400, because
// a mistyped one would leave the customer's real settings to be overwritten.
pub fn marked_paths(entries: [Entry], marks: [Text]) -> Set<Text> {
  claim if succeeds {
    every entry in entries { result.has(entry.path) == is_marked(entry.path.bytes, marks) }
  }

  claim succeeds == every mark in marks { is_used(mark.bytes, entries) }

  given = Set.of(marks)
  var paths = Set<Text>(), used = Set<Text>()
  for done, entry in entries {
    invariant every path in paths { is_marked(path.bytes, marks) }
    invariant every earlier in entries[..done] {
      if is_marked(earlier.path.bytes, marks) { paths.has(earlier.path) }
    }

    invariant every mark in marks { used.has(mark) == is_used(mark.bytes, entries[..done]) }

    covering = marks_covering(entry.path)
    spec used_before = used
    spec paths_before = paths
    for tried, mark in covering {
      invariant every other: Text {
        used.has(other)
          == (used_before.has(other) or (given.has(other) and covering[..tried].has(other)))
      }

      invariant every path: Text {
        if paths_before.has(path) { paths.has(path) }
      }

      invariant every other in covering[..tried] {
        if given.has(other) { paths.has(entry.path) }
      }

      if given.has(mark) {
        paths.add(entry.path)
        used.add(mark)
      }
    }
  }

  if marks.find_where(mark => not used.has(mark)) is some(index) {
    fail error.bad_request(
      "settings[{index}] covers no listed file (a folder needs a final slash)",
      code: "unused_mark",
    )
  }

  paths
}

fn marks_covering(path: Str) -> List<Text> {
  claim every mark: Text { result.has(mark) == covers(mark.bytes, path.bytes) }

  var covering = listing.folders_of(path).map(folder => "{folder}/")
  covering.push(path)
  covering
}
