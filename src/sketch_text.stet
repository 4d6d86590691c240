// The text of a sketch, which people copy out of a customer's machine. README.md has the format.
import codec
import crc
import cursor
import error
import ./sketch { Cell, CellCount, Sketch }

const prefix = "rk1."
const cell_bytes = 22
const crc_bytes = 4

// A mistake in copying is reported as that, since a larger sketch wouldn't help.
pub table Unreadable | advice: error.Sentence {
  not_a_sketch       | "a sketch begins with rk1."
  damaged_sketch     | "the sketch is cut short or mistyped, so copy it again"
  bad_cell_count     | "a sketch has a multiple of 4 cells, from 16 to 200000"
}

pub fn write(table: Sketch) -> Text {
  var bytes = List<u8>()
  for cell in table.cells {
    bytes.put_be16(cell.count)
    bytes.put_be64(cell.path_ids)
    bytes.put_be64(cell.content_ids)
    bytes.put_be32(cell.checksums)
  }

  seal(bytes)
}

fn seal(bytes: [u8]) -> Text {
  prefix + codec.base64_url(concat([bytes, crc.crc32(0, bytes).be_bytes()]))
}

// Whitespace is ignored, since terminals and mail wrap long lines, and may add no-break spaces.
pub fn read(text: Str) -> Sketch {
  bytes = unseal(Text.from_chars(text.chars.filter(char => not char.is_space())))
  size = CellCount.of(bytes.size / cell_bytes) else fail Unreadable.bad_cell_count
  if bytes.size != size * cell_bytes { fail Unreadable.bad_cell_count }

  Sketch { cells: bytes.chunks(cell_bytes).map(chunk => read_cell(chunk)) }
}

fn unseal(text: [u8]) -> List<u8> {
  encoded = text.strip_prefix(prefix) else fail Unreadable.not_a_sketch
  var bytes =
    codec.from_base64_exact(encoded, codec.base64_url_safe) else fail Unreadable.damaged_sketch
  if bytes.size < crc_bytes { fail Unreadable.damaged_sketch }

  sent_crc = bytes.split_off(bytes.size - crc_bytes)
  if sent_crc.be32(0) != some(crc.crc32(0, bytes)) { fail Unreadable.damaged_sketch }
  bytes
}

fn read_cell(bytes: [u8]) -> Cell {
  var fields = cursor.new(bytes)
  (Cell {
    count: fields.be16(),
    path_ids: fields.be64(),
    content_ids: fields.be64(),
    checksums: fields.be32(),
  }) catch _ {
    panic("a cell's bytes are all there")
  }
}
