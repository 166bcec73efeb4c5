// What a terminal sends for each key, for the tests in src/ and the script beside this file.

pub const enter = "\r"
pub const escape = "\x1b"
pub const backspace = "\x7f"
pub const down = "\x1b[B"
pub const left = "\x1b[D"
pub const end = "\x1b[F"
pub const f1 = "\x1bOP"
pub const alt_z = "\x1bz"
pub const ctrl_c = "\x03"
pub const ctrl_g = "\x07"
pub const ctrl_k = "\x0b"
pub const ctrl_n = "\x0e"
pub const ctrl_p = "\x10"
pub const ctrl_q = "\x11"
pub const ctrl_r = "\x12"
pub const ctrl_s = "\x13"
pub const ctrl_x = "\x18"
pub const ctrl_y = "\x19"
pub const ctrl_z = "\x1a"

// Ctrl-X only asks, so these answer it too.
pub const export: Text = ctrl_x + enter
pub const export_with_outdated: Text = ctrl_x + "o" + enter
pub const export_without_missing: Text = ctrl_x + "m" + enter
