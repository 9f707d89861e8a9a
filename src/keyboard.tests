// What the tests type.
pub const up = "\x1b[A"
pub const down = "\x1b[B"
pub const page_down = "\x1b[6~"
pub const escape = "\x1b"
pub const backspace = "\x7f"
pub const erase_line = "\x15"
pub const ctrl_c = "\x03"

// Steps of a call on the demo.
pub const vela = "vvela\rb2014-03-20\r/wb6150\rayes\r"
pub const calipers = "/ca1180\r\r"
pub const hubs = "/hb5000\r\r"
pub const two_lines = "{vela}{calipers}o2\r{hubs}o2\r"
