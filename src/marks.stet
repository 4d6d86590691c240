// The marks by which release staff say which paths are customer settings. A mark is either a file's
// path, or a folder's path and a final slash, which covers everything below that folder.
import error
import ./listing { Entry }

// Returns the paths of the entries that are marked. A mark that covers none fails with 400, because
// a mistyped one would leave the customer's real settings to be overwritten.
pub fn marked_paths(entries: [Entry], marks: [Text]) -> Set<Text> {
  given = Set.of(marks)
  var paths = Set<Text>(), used = Set<Text>()
  for entry in entries {
    for mark in marks_covering(entry.path) {
      if given.has(mark) {
        paths.add(entry.path)
        used.add(mark)
      }
    }
  }

  if marks.find_where(mark => not used.has(mark)) is some(index) {
    fail error.bad_request(
      "settings[{index}] covers no listed file (a folder needs a final slash)",
      code: "unused_mark",
    )
  }

  paths
}

fn marks_covering(path: Str) -> List<Text> {
  var covering = listing.folders_of(path).map(folder => "{folder}/")
  covering.push(path)
  covering
}
