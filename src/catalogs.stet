// All of a product's releases as they were when a sketch arrived, uploaded or not. There may be
// millions of files, so this keeps only their fingerprints.
import ./fingerprint { Fingerprint }
import ./state { ReleaseKey, State }

// A release that a machine may have.
pub data Candidate { version: Text, prints: List<Fingerprint> }

pub data Catalog {
  releases: List<Candidate> = [],  // in byte order of version
  settings_ids: Set<u64> = Set(),  // of each path that's a settings file in any of them
}

// Whether the fingerprints are those of the release's stored files, one for each.
spec fn are_stored(prints: [Fingerprint], state: State, key: ReleaseKey) -> Bool {
  has_all = every path: Text {
    if state.files.row((key.0, key.1, path)) is some(file) {
      prints.has(fingerprint.of_file(path, file.sha256))
    }
  }

  has_all and prints.size == state.files.count_under(key) and every print in prints {
    any path: Text {
      state.files.row((key.0, key.1, path)) is some(file)
        and print == fingerprint.of_file(path, file.sha256)
    }
  }
}

spec fn has_as_settings(state: State, key: ReleaseKey, path_id: u64) -> Bool {
  any path: Text {
    state.files.row((key.0, key.1, path))?.is_settings == some(true)
      and fingerprint.path_id_of(path) == path_id
  }
}

pub fn Catalog.of(state: State, product: Str) -> Catalog {
  // No release is skipped.
  claim every version: Text {
    state.releases.has((product, version))
      == any release in result.releases { release.version == version }
  }

  claim result.releases.all_distinct(release => release.version)
  claim every release in result.releases {
    are_stored(release.prints, state, (product, release.version))
  }

  claim every id: u64 {
    result.settings_ids.has(id)
      == any release in result.releases { has_as_settings(state, (product, release.version), id) }
  }

  var catalog = Catalog {}
  keys = state.releases.all().under(product).keys()
  for done, key in keys {
    invariant catalog.releases.size == done and every at, release in catalog.releases {
      release.version == keys[at].1 and are_stored(release.prints, state, keys[at])
    }

    catalog.add(state, key)
  }

  catalog
}

fn Catalog.add(edit self, state: State, key: ReleaseKey) {
  claim @releases.last() is some(added)
    and @releases == old @releases + [added]
    and added.version == key.1
    and are_stored(added.prints, state, key)

  claim every id: u64 {
    @settings_ids.has(id) == ((old @settings_ids).has(id) or has_as_settings(state, key, id))
  }

  var prints = List<Fingerprint>()
  prints.reserve(state.files.count_under(key))
  for row in state.files.all().under(key) {
    invariant prints.size + _rest.rows_left().size() == state.files.count_under(key)
    invariant every path: Text {
      if state.files.row((key.0, key.1, path)) is some(file) {
        _rest.rows_left().has((key.0, key.1, path))
          or prints.has(fingerprint.of_file(path, file.sha256))
      }
    }

    invariant every print in prints {
      any path: Text {
        state.files.row((key.0, key.1, path)) is some(file)
          and print == fingerprint.of_file(path, file.sha256)
      }
    }

    invariant every id: u64 {
      if (old @settings_ids).has(id) { @settings_ids.has(id) }
    }

    invariant every id: u64 {
      if @settings_ids.has(id) {
        (old @settings_ids).has(id) or has_as_settings(state, key, id)
      }
    }

    invariant every path: Text {
      if state.files.row((key.0, key.1, path))?.is_settings == some(true) {
        _rest.rows_left().has((key.0, key.1, path))
          or @settings_ids.has(fingerprint.path_id_of(path))
      }
    }

    (path, file) = (row.key().2, row.value())
    print = fingerprint.of_file(path, file.sha256)

    // This row's path is the one that the invariant asks for, which is slow to find unaided.
    prove state.files.row((key.0, key.1, path))?.is_settings == some(file.is_settings)
    prove fingerprint.path_id_of(path) == print.path_id
    prove if file.is_settings { has_as_settings(state, key, print.path_id) }
    if file.is_settings { @settings_ids.add(print.path_id) }
    prints.push(print)
  }

  @releases.push(Candidate { version: key.1, prints })
}

// Returns the paths with these ids that any of the product's releases lists, in byte order.
pub fn listed_paths(state: State, product: Str, path_ids: [u64]) -> List<Text> {
  if path_ids.is_empty() { return [] }

  wanted = Set.of(path_ids)
  var paths = Set<Text>()
  for row in state.files.all().under(product) {
    path = row.key().2
    if wanted.has(fingerprint.path_id_of(path)) { paths.add(path) }
  }

  paths.keys().sorted()
}
