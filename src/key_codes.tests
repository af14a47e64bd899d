// What a terminal sends for the keys that aren't characters.
pub const up = "\x1b[A"
pub const down = "\x1b[B"
pub const right = "\x1b[C"
pub const left = "\x1b[D"
pub const page_down = "\x1b[6~"
pub const back_tab = "\x1b[Z"
pub const delete = "\x1b[3~"
pub const escape = "\x1b"

// From the count to the history, and then through the question.
pub const reopen = "{back_tab}ry"
