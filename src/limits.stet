// The limits of routes that need more than the server's defaults.
import server/http

// For a route that handles all of a release's files at once. The body has room for a listing of
// the most files, each with the longest path.
pub const whole_release = http.Options { max_body: 64 << 20, cpu: 10s, memory: 1 << 30 }
