// The listing of a new release, and all that it can be refused for once its JSON has been read.
//
// A listing with several faults gets the first of these, and callers may rely on that order:
// 1. `no_files`, `path_clash`, `path_not_uploadable` and `unused_mark`, from `check`.
// 2. The answer to an idempotency key that's odd or already used, from `database.write`.
// 3. `path_names_drive`, `release_exists` and `settings_look_alike`, from `save`.
import error
import json { Json }
import server/saved_state { Tx }
import ./listing { Listing }
import ./marks { LookAlike }
import ./state { Release, ReleaseKey, State }
import ./uploads

// `settings` has no default, so that nobody forgets to say which files are the customer's.
pub data NewRelease is Json { files: Listing, settings: List<Text> }

// What the marks come to. A look-alike is found with them, but is the last fault to be reported.
pub data Settings { paths: Set<Text>, look_alike: LookAlike? }

// Whether the paths are just those that the marks cover, and no look-alike has been missed.
pub spec fn Settings.are_of(self, new: NewRelease) -> Bool {
  every entry in new.files {
    is_flagged = @paths.has(entry.path)
    is_flagged == marks.is_marked(entry.path.bytes, new.settings)
      and if @look_alike is none and marks.may_be_settings(entry.path, new.settings) { is_flagged }
  }
}

// Does the work that would take too long while other writers wait.
pub fn NewRelease.check(self) -> Settings {
  claim if succeeds { result.are_of(self) }

  error.check(not @files.is_empty(), "a release needs at least one file", code: "no_files")
  listing.check_paths(@files)
  uploads.check_reachable(@files)
  paths = marks.marked_paths(@files, @settings)
  look_alike = marks.find_look_alike(@files, @settings, paths)
  Settings { paths, look_alike }
}

pub fn NewRelease.save(self, found: Settings, key: ReleaseKey, edit state: State, edit tx: Tx) {
  listing.check_drive_parts(@files)
  if state.releases.has(key) {
    fail error.conflict("that release already exists", code: "release_exists")
  }

  if found.look_alike is some(look_alike) { fail look_alike.refusal() }

  release = Release { id: tx.new_id(), created_by: tx.user_id, created_at: tx.now }
  state.add_release(key, release, @files, found.paths)
}
