// The accountant's own exit codes. They're the ones that env and time use, since a command seldom
// does.
pub const own_failure: u8 = 125
pub const cannot_run: u8 = 126
pub const not_found: u8 = 127
