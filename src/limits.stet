// The limits that some routes need in place of the server's usual ones.
import server/http

// A change to the office may have to work through a month of callbacks. The body has room for a
// month of shifts for a thousand agents, or for years of call counts.
pub const office_changes: http.Options = http.Options { max_body: 4 << 20, cpu: 5s }

pub const page_size = 1_000
