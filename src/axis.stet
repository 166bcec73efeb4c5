// An axis is one thing that a sweep varies: a list, or several lists that are tied together.
import ./template { Choice }
import ./values { Value }

// `positions` are the places in the lists that the axis steps through, which leaves out repeats.
pub type Axis { pub readonly choices: List<Choice>, pub readonly positions: List<Size> }
  claim @choices.size > 0
  claim every choice in @choices { choice.values.size == @choices[0].values.size }
  claim every position in @positions { position < @choices[0].values.size }
  // Any two steps differ in some list, and every place in the lists is the same as some step.
  claim every i in 0..@positions.size {
    every j in 0..i { not are_alike(@choices, @positions[i], @positions[j]) }
  }
  claim every place in 0..@choices[0].values.size {
    any position in @positions { are_alike(@choices, position, place) }
  }

pub data UnequalLengths {}

pub fn Axis.new(take choices: List<Choice>) -> Axis {
  require choices.size > 0

  claim fails == any choice in choices { choice.values.size != choices[0].values.size }
  claim if succeeds { result.choices == old choices }

  length = choices[0].values.size
  if choices.any(choice => choice.values.size != length) { fail UnequalLengths {} }

  rows = List.filled_by(length, position => choices.map(choice => choice.values[position].id))
  Axis { choices, positions: first_occurrences(rows) }
}

spec fn are_alike(choices: [Choice], a: Int, b: Int) -> Bool {
  every choice in choices { choice.values.get(a)?.id == choice.values.get(b)?.id }
}

// The step that stands for a place in the lists.
pub spec fn Axis.step_for(self, place: Int) -> Size {
  claim if 0 <= place < @choices[0].values.size {
    result < @positions.size and are_alike(@choices, @positions[result], place)
  }

  @positions.find_where(position => are_alike(@choices, position, place)) else 0
}

pub fn Axis.size(self) -> Size { @positions.size }

// Returns the value of one of the axis's lists, at one of its steps.
pub fn Axis.value(self, member: Size, step: Size) -> read Value {
  @choices[member].values[@positions[step]]
}

fn first_occurrences(rows: [List<Text>]) -> List<Size> {
  claim every position in result { position < rows.size }

  // Nothing is counted twice, and nothing is left out.
  claim every i in 0..result.size {
    every j in 0..i { rows[result[i]] != rows[result[j]] }
  }

  claim every row in rows {
    any position in result { rows[position] == row }
  }

  var seen = Set<List<Text>>(), positions = List<Size>()
  for position, row in rows {
    if seen.add(row) { positions.push(position) }
  }

  positions
}
