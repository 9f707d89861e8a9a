// What the tests type.
pub const up = "\x1b[A"
pub const down = "\x1b[B"
pub const page_down = "\x1b[6~"
pub const escape = "\x1b"
pub const backspace = "\x7f"
pub const erase_line = "\x15"
pub const ctrl_c = "\x03"
