// Sample files for the tests.
import codec
import sha256
import ./listing { Entry }

pub data Sample { path: Text, contents: Text }

pub fn file(path: Str, contents: Str) -> Sample { Sample { path, contents } }

pub fn Sample.entry(self) -> Entry {
  Entry { path: @path, sha256: codec.hex(sha256.sha256(@contents)) }
}

pub fn entries(files: [Sample]) -> List<Entry> { files.map(sample => sample.entry()) }
