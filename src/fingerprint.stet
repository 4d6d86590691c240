// A file's fingerprint, which is what a sketch sums. Agents compute the same, so nothing here can
// change without a new version of the sketch's text.
import codec
import sha256
import ./listing { Digest, Entry }

// A sketch's cells are in this many groups, and a fingerprint lands in one cell of each.
pub const group_count = 4

// The path and the contents are hashed apart, so that an altered file can be told from a missing
// one and an extra one. The other fields follow from those two.
pub type Fingerprint {
  pub readonly path_id: u64,
  pub readonly content_id: u64,
  pub readonly checksum: u32,              // tells one fingerprint from a sum of several
  pub readonly draws: [u32; group_count],  // choose its cell in each group
}

pub Fingerprint is Equal

pub fn Fingerprint.new(path_id: u64, content_id: u64) -> Fingerprint {
  var hasher = sha256.Sha256.new()
  hasher.add(path_id.be_bytes())
  hash = hasher.digest_with(content_id.be_bytes())
  draws = [word(hash, 1), word(hash, 2), word(hash, 3), word(hash, 4)]
  Fingerprint { path_id, content_id, checksum: word(hash, 0), draws }
}

pub fn of(entry: Entry) -> Fingerprint { of_file(entry.path, entry.sha256) }

pub fn of_file(path: Str, digest: Digest) -> Fingerprint {
  claim result.path_id == path_id_of(path)

  content_hash = codec.from_hex(digest) else panic("a Digest is in hex")
  Fingerprint(path_id_of(path), short_id(content_hash))
}

pub fn path_id_of(path: Str) -> u64 { short_id(sha256.sha256(path)) }

fn short_id(hash: [u8]) -> u64 { hash.be64(0) else panic("a hash has 32 bytes") }

fn word(hash: [u8; 32], index: Int) -> u32 { hash.be32(4 * index) else panic("a hash has 8 words") }
