// What a terminal sends for the keys that aren't characters. The tests of several screens use this.

pub const escape = "\x1b"
pub const backspace = "\x7f"
pub const up_arrow = "\x1b[A"
pub const down_arrow = "\x1b[B"
pub const right_arrow = "\x1b[C"
pub const left_arrow = "\x1b[D"
pub const shift_up_arrow = "\x1b[1;2A"
pub const keypad_enter = "\x1bOM"

// Some terminals send this for Backspace.
pub const ctrl_h = "\x08"
