// The lines above and below the text: the count, and what's at the caret.
import scan
import extra/term_ui as ui
import extra/tui { Run, Style }
import ./app { App }
import ./caret
import ./counts
import ./palette
import ./plan { Status }
import ./survey { Survey, max_runs }
import ./sweep { Sweep }

const hint = `Type a list where a value belongs, as in {{1, 2, 5}} or {{0..1 by 0.25}}`

pub fn show_count(app: App) {
  // The line begins with the number of runs that were found.
  claim before ui.styled_text(parts) {
    if app.outcome is :surveyed(survey) {
      parts.first() is some(first)
        and first.text.starts_with(" {survey.runs.size.with_commas()} run")
    }
  }

  claim ui.styled_text called

  ui.styled_text(match app.outcome {
    :surveyed(survey) => totals(survey)
    :pending => [
      headline("Counting…"),
      detail("{combinations(app.parsed())} combinations to check", palette.muted),
    ]
    :too_many => oversized(app.parsed())
    :faulty(_) => [Run { text: " No count until the mistake is mended", style: palette.problem }]
  })
}

fn totals(survey: Survey) -> List<Run> {
  noun = if survey.runs.size == 1 { "run" } else { "runs" }
  var parts: List<Run> = [headline("{survey.runs.size.with_commas()} {noun}")]
  for status in Status.all {
    if status is :new or survey.count(status) > 0 {
      parts.push(
        detail("{survey.count(status).with_commas()} {status.name}", palette.of_status(status))
      )
    }
  }

  excluded = counts.total(survey.census.excluded)
  if not excluded.is_zero() {
    parts.push(detail("({counts.with_commas(excluded)} more excluded)", palette.muted))
  }

  parts
}

fn oversized(sweep: Sweep) -> List<Run> {
  count = if sweep.exclusions.is_empty() {
    combinations(sweep)
  } else {
    "More than {max_runs.with_commas()}"
  }

  [headline("{count} runs"), detail("too many to list or export", palette.problem)]
}

fn combinations(sweep: Sweep) -> Text { counts.with_commas(sweep.combination_count()) }

fn headline(text: Str) -> Run { Run { text: " {text}", style: Style { bold: true } } }

fn detail(text: Str, style: Style) -> Run { Run { text: "   {text}", style } }

pub fn show_message(app: App) {
  if not app.notice.is_empty() { return ui.text(app.notice, Style { bold: true }) }

  if app.outcome is :faulty(problem) {
    line = scan.position(app.document.text(), problem.offset).line
    return ui.text("Line {line}: {problem.message}", palette.problem)
  }

  match caret.describe(app.parsed(), app.outcome, app.document.caret()) {
    some(description) => ui.text(description, palette.list)
    none => ui.label(hint, palette.muted)
  }
}
