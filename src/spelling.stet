// Spellings of a path that a disk on Windows or macOS may take for the same one.
import unicode

const dropped_at_end = ascii_set(". ")

// Two paths, or two marks, look alike if they have the same key. It ignores case, Unicode form, and
// the dots and spaces at the end of each part.
pub fn key(path: Str) -> Text { part_keys(path).join("/") }

fn part_keys(path: Str) -> List<Text> { path.split('/').map(part => part_key(part)) }

// This is Unicode's canonical caseless match (D145), with simple case folding.
fn part_key(part: Str) -> Text {
  unicode.nfd(unicode.fold_simple(unicode.nfd(part.trim_end_chars(dropped_at_end))))
}

// A proof has to be told that `key` returns, since it could run out of memory.
pub spec fn look_alike(a: Str, b: Str) -> Bool {
  key(a) returns _ and key(b) returns _ and key(a) == key(b)
}

// If a path is in a folder, which has its final slash, then its key is in the folder's.
pub proof fn keys_keep_folders(folder: Str, path: Str) {
  require folder.bytes.last() == some('/'), folder.bytes.is_prefix_of(path.bytes)
  claim if key(folder) returns folder_key and key(path) returns path_key {
    folder_key.bytes.last() == some('/') and folder_key.bytes.is_prefix_of(path_key.bytes)
  }

  // Both begin with the same parts, and the folder then has an empty one.
  name = folder.bytes[..folder.size - 1]
  prove folder.bytes == name + ['/'] + []
  prove path.bytes == name + ['/'] + path.bytes[folder.size..]
  parts_join(name, '/', [])
  parts_join(name, '/', path.bytes[folder.size..])
  if part_keys(folder) returns outer and part_keys(path) returns inner {
    depth = name.parts('/').size
    prove outer.size == depth + 1 and inner.size > depth and depth > 0
    prove outer[depth] == ""
    prove every at in 0..depth { outer[at] == inner[at] }
    prove outer == outer[..depth] + outer[depth..] and inner == outer[..depth] + inner[depth..]
    join_both(outer[..depth], outer[depth..])
    join_both(outer[..depth], inner[depth..])
  }
}

proof fn join_both(first: [Text], second: [Text]) {
  require first.size > 0, second.size > 0
  claim (first + second).join("/") == first.join("/") + "/" + second.join("/")

  if second.size > 1 { join_both(first, second[..second.size - 1]) }
}
