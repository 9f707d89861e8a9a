// The marks, colors and widths that the screens share. No verdict is shown by its color alone.
import extra/term_ui as ui
import extra/tui { Color, Style }
import ./fit { Verdict }

// Lists draw their own selection, so that a group's heading isn't highlighted with its first part.
pub const theme = ui.Theme { selection: Style {}, inactive_selection: Style {} }

pub const number_width = 11

pub const plain = Style {}
pub const strong = Style { bold: true }
pub const muted = Style { dim: true }
pub const success = Style { color: :green }
pub const caution = Style { color: :yellow }
pub const reminder = Style { ..caution, bold: true }
pub const warning = Style { color: :red }
pub const selected = Style { reverse: true }

pub table mark(verdict: Verdict) -> Str {
  :fits         => "✓"
  :depends      => "?"
  :does_not_fit => "✗"
}

pub table color(verdict: Verdict) -> Color {
  :fits         => :green
  :depends      => :yellow
  :does_not_fit => :red
}

pub fn tint(verdict: Verdict) -> Style { Style { color: color(verdict) } }

pub table title(verdict: Verdict) -> Str {
  :fits         => "Fits"
  :depends      => "Depends on a detail"
  :does_not_fit => "Doesn't fit"
}
