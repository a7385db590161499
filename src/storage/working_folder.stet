// Writes files in the working folder, under any name that the disk allows.
import clock

// A save goes through a hidden file, which is named after this many bytes of the real one. If that
// cuts the ending off, the limits in package.stet deny it. So a file with a longer name is written
// as a draft, which has a short name with the same ending, and is then renamed.
pub const longest_direct_name = 222

pub fn draft_name(ending: Str) -> Text { "draft-{clock.random_id(Int.max_value())}.{ending}" }
