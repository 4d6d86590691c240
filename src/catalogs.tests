import ./sample_rows { list_release }
import ./samples { file }

test "a catalog has its product's releases in byte order, and no other product's" {
  var state = State()
  for version in ["a", "2", "10", "1.0", "B", "1", "1+x"] {
    list_release(edit state, ("app", version), [file("a", version)])
  }

  for other in ["ap", "app1"] {
    list_release(edit state, (other, "1"), [file("b", "")], ["b"])
  }

  catalog = Catalog.of(state, "app")
  expect catalog.releases.map(it => it.version[..]) == ["1", "1+x", "1.0", "10", "2", "B", "a"]
  expect catalog.settings_ids.is_empty()
  for release in catalog.releases {
    expect release.prints == [file("a", release.version).print()]
  }
}

test "a path counts as settings if any release has it as that" {
  var state = State()
  files = [file("a", ""), file("b", ""), file("c", "")]
  list_release(edit state, ("app", "1"), files, ["a"])
  list_release(edit state, ("app", "2"), files, ["b"])
  expect Catalog.of(state, "app").settings_ids
    == Set.of(["a", "b"].map(path => fingerprint.path_id_of(path)))
}
