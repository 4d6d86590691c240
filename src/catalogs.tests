import ./samples { Sample, file }
import ./state { Release }

fn list(edit state: State, key: ReleaseKey, files: [Sample], settings: List<Text> = []) {
  release = Release { id: "{key}", created_by: "rita", created_at: Moment.epoch() }
  state.add_release(key, release, samples.entries(files), Set.of(settings))
}

test "a catalog has its product's releases in byte order, and no other product's" {
  var state = State()
  for version in ["a", "2", "10", "1.0", "B", "1", "1+x"] {
    list(edit state, ("app", version), [file("a", version)])
  }

  for other in ["ap", "app1"] { list(edit state, (other, "1"), [file("b", "")], ["b"]) }

  catalog = Catalog.of(state, "app")
  expect catalog.releases.map(it => it.version[..]) == ["1", "1+x", "1.0", "10", "2", "B", "a"]
  expect catalog.settings_ids.is_empty()
  for release in catalog.releases {
    expect release.prints == [fingerprint.of(file("a", release.version).entry())]
  }
}

test "a path counts as settings if any release has it as that" {
  var state = State()
  files = [file("a", ""), file("b", ""), file("c", "")]
  list(edit state, ("app", "1"), files, ["a"])
  list(edit state, ("app", "2"), files, ["b"])
  expect Catalog.of(state, "app").settings_ids
    == Set.of(["a", "b"].map(path => fingerprint.path_id_of(path)))
}
