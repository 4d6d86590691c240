// A repair, which is what a kit holds, and the files of a release that it's worked out from.
import ./file_paths { FilePath }
import ./fingerprint { Fingerprint }
import ./listing { Digest, Entry }

// One of the release's files.
pub type Shipped {
  pub readonly path: FilePath,
  pub readonly sha256: Digest,
  pub readonly print: Fingerprint,
  pub readonly is_settings: Bool,
}
  claim @print == fingerprint.of(Entry { path: @path, sha256: @sha256 })

pub fn Shipped.new(take entry: Entry, is_settings: Bool) -> Shipped {
  print = fingerprint.of(entry)
  Shipped { path: entry.path, sha256: entry.sha256, print, is_settings }
}

pub fn prints_of(files: [Shipped]) -> List<Fingerprint> { files.map(file => file.print) }

pub type Fault = missing | altered
pub data Finding { path: Text, fault: Fault }

pub data Repair {
  replacements: List<Finding>,
  left_out: List<Finding>,  // customer settings that differ from the release's
  extra_path_ids: List<u64>,
}
