// Which paths a release can list, and that each of those can be uploaded and downloaded.
import server/scenarios { Reply }
import ../file_paths
import ../main { with_server }
import ../samples { Sample, by_path, file, files_at }
import ./helpers { example, is_refusal, sketch_of, unpack, v1 }

with scenarios

// Paths that a URL has to escape.
fn oddly_named() -> List<Sample> {
  paths = [
    "Read me.txt",
    "a%2Fb/%2e%2e",
    "50%",
    "q?x=1#y;z",
    "c++/é€😀",
    ".x/..y",
    "ab:c*",
    "a. /b",
    "README.;1",
    "caf\u{fffd}",
  ]
  files_at(paths) + [file("empty", ""), file("é".repeat(512), "long")]
}

// Whether the server library turned an upload away, before the route could look for its file.
fn is_refused_for_its_url(reply: Reply) -> Bool {
  reply.contains(`"error":"odd_path"`) or reply.contains(`"field":"path"`)
}

fn is_drive_refusal(reply: Reply, file_index: Int) -> Bool {
  is_refusal(reply, 400, "path_names_drive")
    and reply.text_at("message").contains("files[{file_index}]")
}

// What a URL, a header or a decoder may treat specially, and any other character.
const path_pieces: List<Text> = [
  ".",
  "..",
  ";",
  "/",
  " ",
  "%",
  "%2e",
  "%2F",
  "?",
  "#",
  "+",
  ":",
  "é:",
  "\"",
  "\u{85}",
  "\u{feff}",
  "\u{fffd}",
]

type PieceNumber = Int where 0 <= it < path_pieces.size
type PathPiece = special(PieceNumber) | other(Char)
type PathPieces = List<PathPiece> where it.size <= 6

test "every path that can be listed can be uploaded" {
  with_server(() => {
    expect v1.list(oddly_named()).status() == 201
    for sample in oddly_named() { expect v1.upload(sample).status() == 204 }
    expect v1.awaited_count() == 0
  })
}

test "files with odd names come back as they were uploaded" {
  with_server(() => {
    v1.publish(oddly_named())
    expect unpack(v1.submit(sketch_of([]))) == by_path(oddly_named())
  })
}

test "a release can't list a path that the server would refuse in an upload's URL" {
  files: List<Sample> = [file(each("a/..;/b", ".;1", "notes;.", "\u{fffd}"), "")]
  with_server(() => {
    expect is_refused_for_its_url(v1.upload(files[0]))
    refusal = v1.list(files)
    expect is_refusal(refusal, 400, "path_not_uploadable")
    expect example(files, 16).status() == 200  // A customer may still have such a file.
  })
}

test "a release can't list a path with a part that Windows would take for a drive" {
  path = each("é:/x", "a/C:/Windows/x", "a/C:x", "a/é:x", "😀:", "a/b/::")
  with_server(() => {
    expect is_drive_refusal(v1.list(files_at(["app", path])), 1)
    expect v1.show().status() == 404
    expect example(files_at([path]), 32).status() == 200  // A customer may still have such a file.
    expect v1.list(files_at(["man/Foo::Bar.3", "ab:c", "a/:b", "éé:"])).status() == 201
  })
}

test "a file that a release can list can be uploaded and downloaded" (pieces: PathPieces) {
  var path = ""
  for piece in pieces {
    match piece {
      :special(number) => path.add(path_pieces[number])
      :other(char) => path.push_char(char)
    }
  }

  if not file_paths.is_file_path(path) { return }
  files: List<Sample> = [file(path, "contents")]
  has_drive = path.split('/').any(part => part.char_list().get(1) == some(':'))
  with_server(() => {
    reply = v1.list(files)
    if reply.status() == 201 {
      expect not has_drive and v1.upload(files[0]).status() == 204
      expect unpack(v1.submit(sketch_of([]))) == files
    } else if is_drive_refusal(reply, 0) {
      expect has_drive
    } else {
      expect is_refused_for_its_url(v1.upload(files[0]))
    }
  })
}
