// Two invented meetings: a long one to explore, and a short one to learn the notes from.

pub const council: Str = embed "council.txt"
pub const allotments: Str = embed "allotments.txt"
