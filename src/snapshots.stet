// A release as it was when a request arrived. Long work is done on this, so writers don't wait.
import error
import ./listing { Entry }
import ./repairs { Shipped }
import ./state { Release, ReleaseKey, State }

pub type Snapshot {
  pub readonly key: ReleaseKey,
  pub readonly id: Text,
  pub readonly files: List<Shipped>,
}
  claim @files.all_distinct(file => file.path)

// Whether the release's stored file at this path has this hash and this settings flag.
pub spec fn is_stored(file: Shipped, state: State, key: ReleaseKey) -> Bool {
  state.files.row((key.0, key.1, file.path)) is some(row)
    and row.sha256 == file.sha256
    and row.is_settings == file.is_settings
}

// Whether the snapshot has each of its release's stored files once, and no other.
pub spec fn Snapshot.matches(self, state: State) -> Bool {
  has_all = every path: Text {
    if state.files.row((@key.0, @key.1, path)) is not none {
      any file in @files { file.path == path }
    }
  }

  has_no_other = every file in @files { is_stored(file, state, @key) }
  has_all and has_no_other and @files.all_distinct(file => file.path)
}

pub fn Snapshot.of(state: State, key: ReleaseKey) -> Snapshot {
  claim succeeds == (state.releases.has(key) and state.awaited_count(key) == 0)
  claim if succeeds {
    result.key == key and state.releases.row(key)?.id == some(result.id) and result.matches(state)
  }

  _ = uploaded_release(state, key)
  Snapshot.as_listed(state, key)
}

// The same, whether or not the release is all uploaded.
pub fn Snapshot.as_listed(state: State, key: ReleaseKey) -> Snapshot {
  claim succeeds == state.releases.has(key)
  claim if succeeds {
    result.key == key and state.releases.row(key)?.id == some(result.id) and result.matches(state)
  }

  release = error.found(state.releases.get(key))
  var files = List<Shipped>()
  for row in state.files.all().under(key) {
    invariant every file in files {
      is_stored(file, state, key) and not _rest.rows_left().has((key.0, key.1, file.path))
    }

    invariant files.all_distinct(file => file.path)
    invariant every path: Text {
      if state.files.row((key.0, key.1, path)) is not none {
        _rest.rows_left().has((key.0, key.1, path)) or any file in files { file.path == path }
      }
    }

    (path, stored) = (row.key().2, row.value())
    files.push(Shipped(Entry { path, sha256: stored.sha256 }, stored.is_settings))
  }

  Snapshot { key, id: release.id, files }
}

pub fn uploaded_release(state: State, key: ReleaseKey) -> Release {
  release = error.found(state.releases.get(key))
  if state.awaited_count(key) > 0 {
    fail error.conflict(
      "some of the release's files aren't uploaded yet",
      code: "release_incomplete",
    )
  }

  release
}
