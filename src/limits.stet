// The limits that some routes need in place of the server's usual ones.
import server/http
import server/rate { Rate }

// A change to the office may have to work through a month of callbacks. The body has room for a
// month of shifts for a thousand agents, or for years of call counts.
pub const office_changes: http.Options = http.Options { max_body: 4 << 20, cpu: 5s }

// An outcome or a change of subject may give out new times, and so look through every half hour
// that has shifts.
pub const placements: http.Options = http.Options { cpu: 5s }

// How often one claimant may book, pick a new time or change a subject. Each may keep its reply in
// memory for a day, in case of a retry. There's room to book dozens of subjects at once, and change
// each a few times.
pub const bookings: Rate = Rate { name: "bookings", n: 10, per: 1h, burst: 200 }

pub const page_size = 1_000
