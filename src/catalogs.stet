// All of a product's releases as they were when a sketch arrived, uploaded or not. There may be
// millions of files, so this keeps only their fingerprints.
import ./fingerprint { Fingerprint }
import ./state { ReleaseKey, State }

// A release that a machine may have.
pub data Candidate { version: Text, prints: List<Fingerprint> }

pub data Catalog {
  releases: List<Candidate> = [],  // in byte order of version
  settings_ids: Set<u64> = Set(),  // of each path that's a settings file in any of them
}

pub fn Catalog.of(state: State, product: Str) -> Catalog {
  var catalog = Catalog {}
  for key in state.releases.all().under(product).keys() { catalog.add(state, key) }
  catalog
}

fn Catalog.add(edit self, state: State, key: ReleaseKey) {
  var prints = List<Fingerprint>()
  prints.reserve(state.files.count_under(key))
  for row in state.files.all().under(key) {
    file = row.value()
    print = fingerprint.of_file(row.key().2, file.sha256)
    if file.is_settings { @settings_ids.add(print.path_id) }
    prints.push(print)
  }

  @releases.push(Candidate { version: key.1, prints })
}

// Returns the paths with these ids that any of the product's releases lists, in byte order.
pub fn listed_paths(state: State, product: Str, path_ids: [u64]) -> List<Text> {
  if path_ids.is_empty() { return [] }

  wanted = Set.of(path_ids)
  var paths = Set<Text>()
  for row in state.files.all().under(product) {
    path = row.key().2
    if wanted.has(fingerprint.path_id_of(path)) { paths.add(path) }
  }

  paths.keys().sorted()
}
