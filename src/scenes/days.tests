// The days that the scenes happen on.

pub fn monday(from: Str, to: Str) -> Text { "from=2027-03-01T{from}&to=2027-03-01T{to}" }

pub const all_monday = "from=2027-03-01&to=2027-03-02"

// Times are on Tuesday 2027-03-02.
pub fn tuesday(from: Str, to: Str) -> Text { "from=2027-03-02T{from}&to=2027-03-02T{to}" }
