// Color only repeats what the words say, so nothing is lost without it.
import extra/tui { Style }

pub const plain = Style {}
pub const muted = Style { dim: true }
pub const attention = Style { color: :yellow, bold: true }
pub const current = Style { bold: true, reverse: true }
pub const known = Style { color: :cyan }
pub const danger = Style { color: :red, bold: true }
pub const passed = Style { color: :green }
