// What a terminal sends for the keys that aren't characters, for the tests to type.

pub const escape = "\x1b"
pub const backspace = "\x7f"
pub const up = "\x1b[A"
pub const down = "\x1b[B"
pub const right = "\x1b[C"
pub const left = "\x1b[D"
pub const page_down = "\x1b[6~"
