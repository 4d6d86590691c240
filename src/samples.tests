// Sample files and sketches, which all of the tests share.
import codec
import sha256
import ./fingerprint { Fingerprint }
import ./listing { Entry }
import ./sketch { Sketch, max_cells }

pub data Sample { path: Text, contents: Text }

pub fn file(path: Str, contents: Str) -> Sample { Sample { path, contents } }

pub fn Sample.entry(self) -> Entry {
  Entry { path: @path, sha256: codec.hex(sha256.sha256(@contents)) }
}

pub fn Sample.print(self) -> Fingerprint { fingerprint.of(@entry()) }

pub fn entries(files: [Sample]) -> List<Entry> { files.map(sample => sample.entry()) }
pub fn prints_of(files: [Sample]) -> List<Fingerprint> { files.map(sample => sample.print()) }

// Each file holds its own path.
pub fn files_at(paths: [Str]) -> List<Sample> { paths.map(path => file(path, path)) }

// Two of these with different contents are too far apart for a small sketch.
pub fn libraries(contents: Str) -> List<Sample> {
  List.filled_by(100, at => file("lib/{at}", contents))
}

pub fn by_path(files: [Sample]) -> List<Sample> { files.sorted_by(sample => sample.path[..]) }
pub fn has_path(files: [Sample], path: Str) -> Bool { files.any(sample => sample.path == path) }

// A sketch of the largest size, which decodes against no release.
pub fn largest_undecodable() -> Sketch {
  var largest = Sketch.of_fingerprints([], max_cells)
  largest.cells[0].checksums = 1
  largest
}
