// The styles that the whole screen shares.
import extra/tui { Style }

pub const muted = Style { dim: true }
pub const strong = Style { bold: true }
pub const saved = Style { color: :green }
