// Marks that have been checked against a release and aren't saved yet. That takes too long to do
// while other writers wait.
import error
import ./listing { Entry }
import ./marks
import ./snapshots { Snapshot }
import ./state { ReleaseKey, State }

pub type Marking {
  pub readonly release: ReleaseKey,
  pub readonly release_id: Text,
  pub readonly paths: Set<Text>,  // of the files that are to become settings
}

// Fails with 400 for the marks that a listing would be refused for.
pub fn Marking.new(release: Snapshot, added: [Text]) -> Marking {
  entries = release.files.map(file => Entry { path: file.path, sha256: file.sha256 })
  var settings = marks.marked_paths(entries, added), paths = Set<Text>()
  for file in release.files {
    if file.is_settings {
      settings.add(file.path)
    } else if settings.has(file.path) {
      paths.add(file.path)
    }
  }

  if marks.find_look_alike(entries, added, settings) is some(found) { fail found.refusal() }
  Marking { release: release.key, release_id: release.id, paths }
}

pub fn Marking.save(self, edit state: State) {
  // A release that has taken this one's name may have other files.
  if state.releases.get(@release)?.id != some(@release_id) { fail error.not_found() }
  state.add_settings(@release, @paths)
}
