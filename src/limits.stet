// Sizes and quotas, and the limits of routes that need more than the server's defaults.
import server/http

pub const max_file_bytes = 4 << 30
pub const max_release_bytes = 256 << 30

pub const kit_lifetime = 7 * 24h
pub const max_kit_lines_per_caller = 1_000_000

pub const upload = http.Options { max_body: max_file_bytes, stream_body: true, time_limit: 8h }

// For a route that handles all of a release's files at once. The body has room for a listing of
// the most files, each with the longest path.
pub const whole_release = http.Options { max_body: 64 << 20, cpu: 10s, memory: 1 << 30 }
