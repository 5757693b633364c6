// Color only ever repeats what words or symbols say, so nothing is lost without it.
import extra/tui { Style }

pub const strong = Style { bold: true }
pub const muted = Style { dim: true }
pub const good = Style { color: :green }
pub const doubtful = Style { color: :yellow }
pub const bad = Style { color: :red }
pub const claimed = Style { color: :cyan }
