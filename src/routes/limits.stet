// The limits of the routes that need more than the server's usual ones.
import server/http

// For a route that may go through days of the whole fleet's logs.
pub const reads_logs = http.Options { time_limit: 2m, cpu: 60s, memory: 2 << 30 }

// For a route that takes a batch of roads, properties or fixes.
pub const takes_uploads = http.Options { max_body: 2_000_000, cpu: 2s }
