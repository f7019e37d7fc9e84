// The number of today's format. Every save and update has it, so that older bytes are refused even
// if their fields would decode. Raise it whenever a field comes to mean something else.

pub const format = 3
pub type Format = Int where it == format
