// Says what the list or the @@ line at the caret does to the number of runs.
import ./counts
import ./survey { Outcome }
import ./sweep { Sweep }

// Returns none if the caret is in fixed text.
pub fn describe(sweep: Sweep, outcome: Outcome, offset: Size) -> Text? {
  if sweep.name_at(offset) is some(name) { return describe_list(sweep, outcome, name) }

  exclusion = try sweep.exclusions.find_where(line => line.span.touches(offset))
  :surveyed(survey) = outcome else return none
  excluded = survey.census.excluded[exclusion]
  count =
    "{counts.with_commas(excluded)} combination{if excluded.to_u64() == 1 { "" } else { "s" }}"
  "This line excludes {count}{if exclusion > 0 { " that the lines above permit" } else { "" }}"
}

fn describe_list(sweep: Sweep, outcome: Outcome, name: Str) -> Text {
  index = sweep.places[name].axis
  axis = sweep.axes[index]
  var details: List<Text> = [axis.size().with_noun("value", "values")]

  repeats = sweep.choice(name).values.size - axis.size()
  if repeats > 0 {
    details.push("{repeats.with_noun("repeat", "repeats")} ignored")
  }

  partners = axis.choices.map(choice => choice.name).filter(other => other != name)
  if not partners.is_empty() { details.push("tied to {partners.join(" and ")}") }

  "{name} {effect(sweep, outcome, index)} · {details.join(" · ")}"
}

fn effect(sweep: Sweep, outcome: Outcome, axis: Size) -> Text {
  if outcome is :surveyed(survey) and not survey.runs.is_empty() {
    (without, total) = (survey.without_axis[axis], survey.runs.size)
    return "×{ratio(total, without)}, from {without.with_commas()} to {total.with_commas()}"
  }

  size = sweep.axes[axis].size()
  if sweep.exclusions.is_empty() { "×{size}" } else { "×{size} before exclusions" }
}

fn ratio(total: Size, part: Size) -> Text {
  if total % part == 0 { "{total / part}" } else { (F64(total) / F64(part)).to_fixed(2) }
}
