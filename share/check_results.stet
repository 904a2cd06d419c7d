// How long a check is.

pub const check_length = 5
