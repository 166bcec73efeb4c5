// The table of runs, and the preview of the one that's selected.
import extra/term_ui as ui
import extra/tui { Frame, Run }
import ./app { App }
import ./palette
import ./sweep { Sweep }
import ./template { Span }

pub fn show_table(edit app: App) {
  :surveyed(survey) = copy app.outcome else return
  sweep = app.parsed()
  names = sweep.places.keys()
  var columns: List<ui.TableColumn> = [
    ui.TableColumn { title: "Run", width: :fixed(6), align: :right },
    ui.TableColumn { title: "Status", width: :fixed(10) },
  ]
  for name in names { columns.push(ui.TableColumn { title: name }) }

  app.selected = ui.table_list("runs", columns, survey.runs.size, app.selected, (row, column) => {
    run = survey.runs[row]
    match column {
      0 => ui.label("{run.number}", align: :right)
      1 => ui.label(run.status.name, palette.of_status(run.status))
      else => ui.label(sweep.value(names[column - 2], run.steps).text)
    }
  })
}

pub fn show_preview(app: App) {
  run = app.runs().get(app.selected)
    else return ui.panel("Preview", :fill, :fill, () => ui.label("No run to show", palette.muted))

  position = "{(app.selected + 1).with_commas()} of {app.runs().size.with_commas()}"
  ui.panel("{app.layout().file_name(run.number)} · {run.status.name} · {position}", () => {
    ui.canvas((edit frame) => draw_file(edit frame, app, app.parsed(), run.steps, run.number))
  })
}

// Draws the part of a run's file that's around the caret.
fn draw_file(edit frame: Frame, app: App, sweep: Sweep, steps: [Size], number: Int) {
  file = sweep.render(steps, number)
  styles = sweep.value_spans(steps, number).map(span => palette.paint(span, palette.list))
  caret = app.document.caret()
  target = app.document.caret_line() - sweep.directives_above(caret)
  left_of_caret = Span { start: caret - app.document.left_of_caret().size, end: caret }
  target_byte = sweep.rendered_size(left_of_caret, steps, number)

  var rows = List<List<Run>>(), target_row = 0, offset = 0
  for index, line in file.split('\n').list() {
    if (index - target).abs() < frame.rows {
      wrapped = tui.wrap(tui.styled_runs(line.trim_suffix("\r"), styles, offset), frame.columns)
      if index == target { target_row = rows.size + row_of(wrapped, target_byte) }
      if wrapped.is_empty() { rows.push([]) } else { rows.append(wrapped) }
    }

    offset += line.size + 1
  }

  top = max(min(target_row - frame.rows / 2, rows.size - frame.rows), 0)
  for index, row in rows { frame.put_row(0, index - top, row) }
}

// Returns which row of a wrapped line has this byte of it. What's past its end is on the last.
fn row_of(rows: [List<Run>], byte: Size) -> Size {
  var end = 0
  for index, row in rows {
    end += row.sum(run => run.text.size)
    if byte < end { return index }
  }

  max(rows.size - 1, 0)
}
