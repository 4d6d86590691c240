import ./samples { Sample, file, largest_undecodable }
import ./sketch { CellCount }

fn sketch_of(installed: [Sample], size: CellCount = 32) -> Sketch {
  Sketch.of_fingerprints(samples.prints_of(installed), size)
}

fn is_settings(sample: Sample) -> Bool { sample.path.ends_with(".ini") }

fn release_of(samples: [Sample]) -> List<Shipped> {
  samples.map(sample => Shipped(sample.entry(), is_settings(sample)))
}

// The plain way, for someone who can see both sets of files.
fn repair_by_looking(shipped: [Sample], installed: [Sample]) -> Repair {
  var replacements = List<Finding>(), left_out = List<Finding>()
  for sample in shipped {
    if installed.has(sample) { continue }
    is_there = installed.any(other => other.path == sample.path)
    finding = Finding { path: sample.path, fault: if is_there { :altered } else { :missing } }
    if is_settings(sample) { left_out.push(finding) } else { replacements.push(finding) }
  }

  extras = installed.filter(sample => shipped.all(other => other.path != sample.path))
  extra_path_ids = extras.map(sample => sample.print().path_id).sorted()
  Repair { replacements, left_out, extra_path_ids }
}

// Submits sketches of the sizes that are asked for, starting with the smallest.
fn repair_by_sketches(shipped: [Sample], installed: [Sample]) -> Repair {
  var size: CellCount = 16
  loop {
    match diagnose(release_of(shipped), sketch_of(installed, size)) {
      :decoded(repair) => return repair
      :needs_cells(larger) => size = larger
      :too_many_differences | :impossible => panic("an honest sketch was refused")
    }
  }
}

// What's at one path. There are few contents, so that many files have the same bytes.
type Contents = absent | first | second
data Spot { shipped: Contents, installed: Contents, is_settings: Bool }

fn files_at(spots: [Spot], contents_of: fn(Spot) -> Contents) -> List<Sample> {
  var files = List<Sample>()
  for number, spot in spots {
    contents = contents_of(spot)
    ending = if spot.is_settings { "ini" } else { "dll" }
    if contents is not :absent { files.push(file("{number}.{ending}", contents.name)) }
  }

  files
}

test "sketches find what a look at both sets of files does" (spots: List<Spot>) {
  shipped = files_at(spots, spot => spot.shipped)
  installed = files_at(spots, spot => spot.installed)
  expect repair_by_sketches(shipped, installed) == repair_by_looking(shipped, installed)
}

test "they do so too when hundreds of files are wrong" {
  shipped = List.filled_by(600, at => file("{at}.dll", "new"))
  installed =
    List.filled_by(600, at => file("{at + 50}.dll", if at % 3 == 0 { "old" } else { "new" }))
  expect diagnose(release_of(shipped), sketch_of(installed)) is :needs_cells(_)
  expect repair_by_sketches(shipped, installed) == repair_by_looking(shipped, installed)
}

test "known files get the same repair, however small their sketch is" (spots: List<Spot>) {
  shipped = files_at(spots, spot => spot.shipped)
  installed = files_at(spots, spot => spot.installed)
  prints = samples.prints_of(installed)
  expect repair_known(release_of(shipped), prints, sketch_of(installed, 16))
    == repair_by_looking(shipped, installed)
}

test "two files whose contents are swapped are both altered" {
  repair = repair_by_sketches([file("a", "1"), file("b", "2")], [file("a", "2"), file("b", "1")])
  expect repair.replacements.map(finding => finding.fault) == [:altered, :altered]
}

test "a sketch that no folder could have gets no repair" {
  release = release_of([file("a", "1")])
  counted_twice = sketch_of([file("a", "1"), file("a", "1")])
  two_at_a_path = sketch_of([file("b", "1"), file("b", "2")])
  lacks_a_stranger = sketch_of([]).minus(sketch_of([file("b", "1")]))
  for submitted in [counted_twice, two_at_a_path, lacks_a_stranger] {
    expect diagnose(release, submitted) is :impossible
  }
}

test "when the largest sketch doesn't decode, no larger one is asked for" {
  expect diagnose(release_of([file("a", "1")]), largest_undecodable()) is :too_many_differences
}

test "a sketch that takes one of the release's files away twice gets no repair" {
  release = release_of([file("a", "1"), file("b", "2")])
  prints: List<Fingerprint> = [release[0].print, release[0].print]
  expect not is_possible(prints_of(release), Difference { removed: prints })
}

test "a file can't be both gone and there" {
  release = release_of([file("a", "1")])
  prints: List<Fingerprint> = [release[0].print]
  expect not is_possible(prints_of(release), Difference { added: prints, removed: prints })
}
