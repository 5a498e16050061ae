// The limits that some routes need in place of the server's usual ones.
import server/http

// There's room for a month of shifts for a thousand agents, or for years of call counts.
pub const uploads: http.Options = http.Options { max_body: 4 << 20, cpu: 2s }

pub const page_size = 1_000
