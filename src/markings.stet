// Marks that have been checked against a release and aren't saved yet. That takes too long to do
// while other writers wait.
import error
import ./listing { Entry }
import ./marks
import ./snapshots { Snapshot }
import ./state { ReleaseKey, State }

pub type Marking {
  pub readonly release: ReleaseKey,
  pub readonly release_id: Text,
  pub readonly paths: Set<Text>,  // of the files that are to become settings
}

// Fails with 400 for the marks that a listing would be refused for.
pub fn Marking.new(release: Snapshot, added: [Text]) -> Marking {
  claim if succeeds {
    result.release == release.key and result.release_id == release.id
  }

  claim if succeeds {
    every file in release.files {
      if not file.is_settings {
        result.paths.has(file.path) == marks.is_marked(file.path.bytes, added)
      }
    }
  }

  // No file that some disk may take for the customer's settings is left for kits to have.
  claim if succeeds {
    every file in release.files {
      if marks.may_be_settings(file.path, added) { file.is_settings or result.paths.has(file.path) }
    }
  }

  entries = release.files.map(file => Entry { path: file.path, sha256: file.sha256 })
  covered = marks.marked_paths(entries, added)
  earlier = settings_of(release)
  settings = covered.union(earlier)
  if marks.find_look_alike(entries, added, settings) is some(found) { fail found.refusal() }

  Marking { release: release.key, release_id: release.id, paths: covered.difference(earlier) }
}

fn settings_of(release: Snapshot) -> Set<Text> {
  claim every path: Text {
    result.has(path) == any file in release.files { file.path == path and file.is_settings }
  }

  Set.of(release.files.filter(file => file.is_settings).map(file => copy file.path[..]))
}

pub fn Marking.save(self, edit state: State) {
  claim succeeds == ((old state).releases.row(@release)?.id == some(@release_id))
  claim if succeeds { State.add_settings returned _ } else { identical(state, old state) }
  claim before State.add_settings(_, key, paths) { key == @release and identical(paths, @paths) }

  // A release that has taken this one's name may have other files.
  if state.releases.get(@release)?.id != some(@release_id) { fail error.not_found() }
  state.add_settings(@release, @paths)
}
