// A plain model of which listings are refused for a look-alike of a mark.
import server/scenarios
import ../listing
import ../main { with_server }
import ../samples { file }
import ../scenes/helpers { is_look_alike_refusal, v1 }

with scenarios

// Each row has spellings of one name, so the test below needs no rule for what looks alike.
const spellings: List<List<Text>> = [
  ["ke", "KE", "\u{212a}e.", "ke . "],
  ["k\u{e9}", "K\u{c9}", "ke\u{301}", "KE\u{301}."],
]

type NameNumber = Int where 0 <= it < 2
type SpellingNumber = Int where 0 <= it < 4
data Part { name: NameNumber, spelling: SpellingNumber }
type Parts = List<Part> where 1 <= it.size <= 3
type Depth = Int where 1 <= it <= 3

// A file, which may be marked by so many of its first parts.
data DrawnFile { parts: Parts, mark_depth: Depth? }

type DrawnFiles = List<DrawnFile> where 2 <= it.size <= 5

data DrawnMark { parts: List<Part>, is_folder: Bool }

fn DrawnFile.mark(self) -> DrawnMark? {
  depth = try @mark_depth
  DrawnMark { parts: @parts.first_items(depth), is_folder: depth < @parts.size }
}

fn DrawnMark.covers(self, path: [Part], compared: fn(Part) -> Part) -> Bool {
  has_depth = if @is_folder { path.size > @parts.size } else { path.size == @parts.size }
  has_depth and path[..@parts.size].map(compared) == @parts.map(compared)
}

fn spell(parts: [Part]) -> Text {
  parts.map(part => spellings[part.name][part.spelling][..]).join("/")
}

test "a release is refused exactly if a kit could have settings by another spelling" (
  drawn: DrawnFiles,
) {
  files = drawn.map(it => file(spell(it.parts), ""))
  listing.check_paths(samples.entries(files)) catch _ { return }

  marks = drawn.filter_map(it => it.mark())
  mark_texts = marks.map(mark => spell(mark.parts) + if mark.is_folder { "/" } else { "" })
  with_server(() => {
    reply = v1.list(files, mark_texts)
    for file_index, it in drawn {
      if marks.any(mark => mark.covers(it.parts, part => part)) { continue }
      alike = marks.find_where(mark => mark.covers(it.parts, part => Part { ..part, spelling: 0 }))
      expect is_look_alike_refusal(reply, file_index, alike else continue)
      return
    }

    expect reply.status() == 201
  })
}
