// Judges which of a product's releases a machine is likely to have, by its files alone.
import ./catalogs { Candidate, Catalog }
import ./fingerprint { Fingerprint }

pub data Score {
  version: Text,
  wrong: Int,  // the release's files that are missing or altered
  extra: Int,  // the machine's files at paths that the release doesn't list
}

// What a kit also reports if its sketch was compared with all of the product's releases.
pub data Comparison {
  likely: List<Score>,
  extra_paths: List<Text>,  // of the kit's extra files that another release lists
}

pub fn Comparison.line_count(self) -> Size { @likely.size + @extra_paths.size }

spec fn is_score_of(
  score: Score,
  release: Candidate,
  settings_ids: Set<u64>,
  installed: [Fingerprint],
) -> Bool {
  wrong =
    release.prints.count(print => not settings_ids.has(print.path_id) and not installed.has(print))
  extra = installed.count(print => {
    not settings_ids.has(print.path_id) and release.prints.all(own => own.path_id != print.path_id)
  })

  score.version == release.version and score.wrong == wrong and score.extra == extra
}

// Scores each release, in the catalog's order. Customers keep their settings through upgrades, so
// those say nothing about the version.
pub fn scores(catalog: Catalog, installed: [Fingerprint]) -> List<Score> {
  claim result.size == catalog.releases.size and every at, release in catalog.releases {
    result[at].version == release.version
      and is_score_of(result[at], release, catalog.settings_ids, installed)
  }

  present = Set.of(installed)
  catalog.releases.map(release => score_of(release, catalog.settings_ids, installed, present))
}

fn score_of(
  release: Candidate,
  settings_ids: Set<u64>,
  installed: [Fingerprint],
  present: Set<Fingerprint>,
) -> Score {
  proved require every print: Fingerprint { present.has(print) == installed.has(print) }
  claim result.version == release.version and is_score_of(result, release, settings_ids, installed)

  listed = Set.of(release.prints.map(print => print.path_id))
  prove every id: u64 {
    listed.has(id) == not release.prints.all(own => own.path_id != id)
  }

  Score {
    version: release.version,
    wrong: release.prints.count(
      print => not present.has(print) and not settings_ids.has(print.path_id)
    ),
    extra: installed.count(
      print => not listed.has(print.path_id) and not settings_ids.has(print.path_id)
    ),
  }
}

fn Score.beats(self, other: Score) -> Bool {
  @wrong <= other.wrong and @extra <= other.extra and (@wrong < other.wrong or @extra < other.extra)
}

// What `beats` has to mean, for the claims.
pub spec fn is_better(score: Score, other: Score) -> Bool {
  is_worse_in_one = score.wrong > other.wrong or score.extra > other.extra
  not is_worse_in_one and (score.wrong, score.extra) != (other.wrong, other.extra)
}

spec fn is_unbeaten(score: Score, all: [Score]) -> Bool {
  every other in all { not is_better(other, score) }
}

// Whatever beats a release is unbeaten, or is beaten in turn, and that can't go on forever.
proof fn has_unbeaten_above(score: Score, all: [Score]) {
  require all.has(score)
  claim any best in all {
    is_unbeaten(best, all) and (best == score or is_better(best, score))
  }

  decreases score.wrong + score.extra + (1 << 64)

  if all.first_where(other => is_better(other, score)) is some(better) {
    has_unbeaten_above(better, all)
  }
}

pub fn unbeaten(all: [Score]) -> List<Score> {
  claim every score: Score {
    result.has(score) == (all.has(score) and is_unbeaten(score, all))
  }

  claim result.is_empty() == all.is_empty()

  // A release is never the only likely one just because the others beat each other.
  claim if result.size == 1 {
    every other in all { other == result[0] or is_better(result[0], other) }
  }

  prove every score in all {
    any best in all {
      is_unbeaten(best, all) and (best == score or is_better(best, score))
    }
  } by {
    has_unbeaten_above(score, all)
  }

  all.filter(score => not all.any(other => other.beats(score)))
}
