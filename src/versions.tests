import ./catalogs { Candidate }
import ./samples { file, prints_of }

test "an altered file is only wrong, and settings aren't counted at all" {
  shipped =
    ["sound", "altered", "missing", "altered.ini", "missing.ini"].map(path => file(path, "1"))
  others = ["altered", "altered.ini", "extra", "extra.ini"].map(path => file(path, "2"))
  settings = ["altered.ini", "missing.ini", "extra.ini"]
  catalog = Catalog {
    releases: [Candidate { version: "1", prints: prints_of(shipped) }],
    settings_ids: Set.of(settings.map(path => fingerprint.path_id_of(path))),
  }

  expect scores(catalog, prints_of(shipped[..1] + others))
    == [Score { version: "1", wrong: 2, extra: 1 }]
}

// Returns the positions of the likely ones.
fn likely_of(counts: [(Int, Int)]) -> Text {
  all = List.filled_by(counts.size, at => {
    Score { version: "{at}", wrong: counts[at].0, extra: counts[at].1 }
  })

  unbeaten(all).map(score => score.version[..]).join(" ")
}

test "a release is likely unless another is as good on both counts, and better on one" {
  expect likely_of([(7, 7)]) == "0"
  expect likely_of([(2, 0), (1, 0), (1, 1)]) == "1"
  expect likely_of([(1, 0), (2, 0), (1, 0)]) == "0 2"
  expect likely_of([(0, 900), (2, 2), (1, 0)]) == "0 2"  // The counts are never added up.
}
