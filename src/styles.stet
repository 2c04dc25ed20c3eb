// What the colors mean.
import extra/tui { Style }

pub const plain = Style {}
pub const muted = Style { dim: true }
pub const heading = Style { bold: true }
pub const alarm = Style { color: :red, bold: true }
pub const warning = Style { color: :yellow }
pub const faulty_words = Style { color: :red, underline: true }
pub const disputed = Style { color: :magenta, bold: true }
pub const opened = Style { color: :green, bold: true }
pub const closed = Style { color: :red, bold: true }
