// Judges which of a product's releases a machine is likely to have, by its files alone.
import ./catalogs { Catalog }
import ./fingerprint { Fingerprint }

pub data Score {
  version: Text,
  wrong: Int,  // the release's files that are missing or altered
  extra: Int,  // the machine's files at paths that the release doesn't list
}

// What a kit also reports if its sketch was compared with all of the product's releases.
pub data Comparison {
  likely: List<Score>,
  extra_paths: List<Text>,  // of the kit's extra files that another release lists
}

pub fn Comparison.line_count(self) -> Size { @likely.size + @extra_paths.size }

// Scores each release, in the catalog's order. Customers keep their settings through upgrades, so
// those say nothing about the version.
pub fn scores(catalog: Catalog, installed: [Fingerprint]) -> List<Score> {
  counted = installed.filter(print => not catalog.settings_ids.has(print.path_id))
  present = Set.of(installed)
  catalog.releases.map(release => {
    listed = Set.of(release.prints.map(print => print.path_id))
    Score {
      version: release.version,
      wrong: release.prints.count(print => {
        not present.has(print) and not catalog.settings_ids.has(print.path_id)
      }),
      extra: counted.count(print => not listed.has(print.path_id)),
    }
  })
}

fn Score.beats(self, other: Score) -> Bool {
  @wrong <= other.wrong and @extra <= other.extra and (@wrong < other.wrong or @extra < other.extra)
}

pub fn unbeaten(all: [Score]) -> List<Score> {
  all.filter(score => not all.any(other => other.beats(score)))
}
