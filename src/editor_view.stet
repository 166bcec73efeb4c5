// The pane in which the text is edited.
import extra/term_ui as ui
import extra/tui { Frame, Style, StyledRange }
import ./app { App }
import ./palette

pub fn show(edit app: App) {
  ui.with_size((_, rows) => {
    ui.canvas((edit frame) => draw(edit app, edit frame))
    ui.on_event(event => app.edit_text(event, page_lines: rows))
  })
}

fn draw(edit app: App, edit frame: Frame) {
  text = app.document.text()
  lines = text.split('\n').list()
  margin = "{lines.size} ".size
  var page = Frame.new((frame.columns - margin, frame.rows))

  (caret_line, caret_column) = (app.document.caret_line(), app.document.caret_column())
  app.top_line = scrolled(app.top_line, caret_line, page.rows)
  app.left_column = if caret_column < page.columns {
    0
  } else {
    scrolled(app.left_column, caret_column, page.columns)
  }

  styles = highlights(app)
  var offset = 0
  for index, line in lines {
    row = index - app.top_line
    if 0 <= row < page.rows {
      frame.put(0, row, "{index + 1} ".pad_start(margin), Style { dim: index != caret_line })
      page.put_row(-app.left_column, row, tui.styled_runs(line, styles, offset))
    }

    offset += line.size + 1
  }

  frame.put_frame(margin, 0, page)
  if app.dialog is none {
    frame.cursor = (margin + caret_column - app.left_column, caret_line - app.top_line)
  }
}

fn highlights(app: App) -> List<StyledRange> {
  if app.outcome is :faulty(problem) {
    // The whole line is colored, since what's wrong may be that something is missing from its end.
    text = app.document.text()
    start = text[..problem.offset].find_last('\n') else 0
    end = problem.offset + text[problem.offset..].find_or_end('\n')
    return [
      StyledRange { start, end, style: palette.problem },
      StyledRange {
        start: problem.offset,
        end,
        style: Style { ..palette.problem, underline: true },
      },
    ]
  }

  sweep = app.parsed()
  sweep.places.map((name, _) => palette.paint(sweep.choice(name).span, palette.list))
    + sweep.references.map(reference => palette.paint(reference.span, palette.list))
    + sweep.number_spans.map(span => palette.paint(span, palette.list))
    + sweep.ties.map(tie => palette.paint(tie.span, palette.directive))
    + sweep.exclusions.map(exclusion => palette.paint(exclusion.span, palette.directive))
    + sweep.copy_lines.map(line => palette.paint(line.span, palette.directive))
}

// Moves a window that starts at `first` just far enough to show `target`.
fn scrolled(first: Size, target: Size, window: Size) -> Size {
  min(max(first, target + 1 - window), target)
}
