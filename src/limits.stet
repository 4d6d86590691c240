// Sizes and quotas, and the limits of routes that need more than the server's defaults.
import server/attachments
import server/http
import server/saved_state

pub const max_file_bytes = 4 << 30
const max_release_bytes = 256 << 30

// The most that a product's releases can list between them, for a sketch to be compared with all.
// Their fingerprints then take under half of the request's memory.
pub const max_compared_files = 10_000_000

pub const kit_lifetime = 7 * 24h
pub const max_kit_lines_per_caller = 1_000_000

pub const upload = http.Options { max_body: max_file_bytes, stream_body: true, time_limit: 8h }

// For a route that handles all of a release's files at once. The body has room for a listing of
// the most files, each with the longest path, if the paths aren't escaped or repeated as marks.
pub const whole_release = http.Options { max_body: 64 << 20, cpu: 10s, memory: 1 << 30 }

// A release is created in one change and removed in one, so a change has room for the largest.
pub const store_options = saved_state.Options {
  files: attachments.Options { max_bytes_per_owner: max_release_bytes },
  max_change_bytes: 256 << 20,
}
