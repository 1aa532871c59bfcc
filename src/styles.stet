// The styles that the screens share.
import extra/tui { Run, Style }

pub const plain = Style {}
pub const strong = Style { bold: true }
pub const quiet = Style { dim: true }
pub const good = Style { color: :green }
pub const close = Style { color: :yellow }
pub const bad = Style { color: :red }

pub fn styled(text: Str, style: Style) -> Run { Run { text, style } }
