// Stored releases and files, for the tests that make a State without running the server.
import server/attachments
import ./samples { Sample }
import ./state { Release, ReleaseFile, ReleaseKey, State }

// The row of a file with these contents, before its upload.
pub fn listed(contents: Str) -> ReleaseFile {
  ReleaseFile { sha256: attachments.fake_file(contents).sha256, is_settings: false }
}

pub fn uploaded(contents: Str) -> ReleaseFile {
  ReleaseFile { ..listed(contents), content: attachments.fake_file(contents) }
}

// Pass an `id` to tell the release from an earlier one with the same key.
pub fn list_release(
  edit state: State,
  key: ReleaseKey,
  files: [Sample] = [],
  settings: List<Text> = [],
  id: Text? = none,
) {
  release = Release { id: id else "{key}", created_by: "rita", created_at: Moment.epoch() }
  state.add_release(key, release, samples.entries(files), Set.of(settings))
}

pub fn publish_release(edit state: State, key: ReleaseKey, files: [Sample]) {
  list_release(edit state, key, files)
  for sample in files {
    state.files.put((key.0, key.1, sample.path), uploaded(sample.contents))
  }
}
