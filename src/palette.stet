// The styles that several parts of the screen share.
import extra/tui { Style, StyledRange }
import ./plan { Status }
import ./template { Span }

pub const list = Style { color: :cyan, bold: true }
pub const directive = Style { color: :magenta }
pub const problem = Style { color: :red, bold: true }
pub const muted = Style { dim: true }

pub table of_status(status: Status) -> Style {
  :new        => Style { color: :green, bold: true }
  :exported   => Style {}
  :missing    => Style { color: :yellow }
  :outdated   => Style { color: :red }
  :unfinished => Style { color: :magenta, bold: true }
}

pub fn paint(span: Span, style: Style) -> StyledRange {
  StyledRange { start: span.start, end: span.end, style }
}
