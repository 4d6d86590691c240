import ./fingerprint { Fingerprint }

fn sample() -> Sketch {
  Sketch.of_fingerprints([Fingerprint(1, 2), Fingerprint(3, 4)], 16)
}

test "a sketch reads back from its text" (cells: [Cell; 20]) {
  table = Sketch { cells: copy cells[..] }
  expect read(write(table)) == table
}

test "a sketch can be wrapped and indented" {
  lines = write(sample()).bytes.chunks(60).map(line => line.utf8_lossy())
  expect read(" {lines.join("\r\n\t")}\n") == sample()
}

test "a sketch can have the whitespace that mail and chat put in, which isn't all ASCII" {
  space = each("\u{a0}", "\u{b}", "\u{85}", "\u{2028}", "\u{202f}", "\u{3000}")
  text = write(sample())
  expect read("{space}{text[..60]}{space}{text[60..]}{space}") == sample()
}

test "a mistake in any one character is noticed" {
  text = write(sample())
  for at in prefix.size..text.size {
    (before, after) = (text[..at], text[at + 1..])
    wrong = if text[at] == 'A' { "B" } else { "A" }
    expect read("{before}{wrong}{after}") fails Unreadable.damaged_sketch
    expect read("{before}{after}") fails Unreadable.damaged_sketch
    expect read(before) fails _
  }
}

test "other text isn't a sketch" {
  expect read(each("", "hello", "rk2.AAAA")) fails Unreadable.not_a_sketch
}

test "a sketch of a size that isn't allowed is refused" {
  size = each(0, 12 * 22, 17 * 22, 16 * 22 + 1, 200_004 * 22)
  expect read(seal(List.filled(size, u8(0)))) fails Unreadable.bad_cell_count
}

test "no bytes make reading or decoding panic" (bytes: [u8; 352]) { _ = read(seal(bytes)).decode() }
