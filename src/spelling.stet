// Spellings of a path that a disk on Windows or macOS may take for the same one.
import unicode

const dropped_at_end = ascii_set(". ")

// Two paths, or two marks, look alike if they have the same key. It ignores case, Unicode form, and
// the dots and spaces at the end of each part.
pub fn key(path: Str) -> Text { part_keys(path).join("/") }

fn part_keys(path: Str) -> List<Text> { path.split('/').map(part => part_key(part)) }

// This is Unicode's canonical caseless match (D145), with simple case folding.
fn part_key(part: Str) -> Text {
  unicode.nfd(unicode.fold_simple(unicode.nfd(part.trim_end_chars(dropped_at_end))))
}

pub spec fn look_alike(a: Str, b: Str) -> Bool {
  key(a) returns _ and key(b) returns _ and key(a) == key(b)
}
