test "case, Unicode form, and dots and spaces at the end of a part are ignored" {
  (a, b) = each(
    ("config/user.ini", "Config. ./USER.INI  "),
    ("config/", "CONFIG./"),
    ("r\u{e9}glages", "RE\u{301}GLAGES"),
    ("οδος", "ΟΔΟΣ"),
    ("\u{d55c}", "\u{1112}\u{1161}\u{11ab}"),
    ("a\u{301}\u{323}", "A\u{323}\u{301}"),
    ("\u{1fb4}", "\u{391}\u{345}\u{301}"),
  )

  expect key(a) == key(b)
}

test "nothing else is ignored" {
  (a, b) = each(
    ("config", "config/"),
    ("a/b", "ab"),
    ("a", ".a"),
    ("a", " a"),
    ("a.b", "ab"),
    ("a", "a\u{a0}"),
    ("e", "\u{e9}"),
    ("ss", "\u{df}"),
    ("i", "\u{131}"),
    ("a", "\u{ff41}"),
  )

  expect key(a) != key(b)
}

test "every character looks like its folded case and its other forms, and stays inside its part" {
  for code in 0..=0x10ffff {
    text = "{Char.of(u32(code)) else continue}"
    for other in [unicode.fold_simple(text), unicode.nfd(text), unicode.nfc(text)] {
      if other != text { expect key(other) == key(text) }
    }

    if text is not "/" | "." | " " { expect not key(text).is_empty() and not key(text).has('/') }
  }
}
