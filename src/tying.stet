// Puts a sweep's lists on axes, as its @@tie lines say.
import scan { Scanner }
import ./axis { Axis }
import ./template { Choice, Span, has_distinct_names }

pub data Tie { names: List<Text>, span: Span }

// Reads what follows @@tie.
pub fn read_names(edit input: Scanner, choices: [Choice]) -> List<Text> {
  claim if succeeds {
    every name in result {
      any choice in choices { choice.name == name }
    }
  }

  var names = List<Text>()
  while input.skip_to_token() is not none {
    names.push_unique(template.read_list_name(edit input, choices))
    _ = input.eat_token(",")
  }

  if names.size < 2 { fail input.error("name two or more lists to tie") }
  names
}

// Ties chain, so tying a to b and b to c puts all three on one axis.
pub fn make_axes(choices: [Choice], ties: [Tie], source: Scanner) -> List<Axis> {
  proved require has_distinct_names(choices)

  claim fails == any tie in ties { not tie.has_equal_lengths(choices) }
  claim if succeeds { has_each_on_one(result, choices) }

  // Lists share an axis if they're tied, and only if a chain of ties links them.
  claim if succeeds {
    every tie in ties {
      every axis in result { tie.is_kept_by(axis.choices, choices) }
    }
  }

  claim if succeeds {
    every axis in result { are_chained(axis.choices, ties) }
  }

  var axes = List<Axis>()
  for at, choice in choices {
    invariant axes.size == at and every i, axis in axes { axis.choices == [choices[i]] }

    axes.push(Axis.new([choice]) catch _ { panic("one list has one length") })
  }

  for at, tie in ties {
    invariant has_each_on_one(axes, choices)

    // A tie whose lists differ in length would have been refused by now.
    invariant every done in ties[..at] { done.has_equal_lengths(choices) }
    invariant every done in ties[..at] {
      every axis in axes { done.is_kept_by(axis.choices, choices) }
    }

    tied = tie.gather(axes)
    proof tie_is_gathered(tie, axes, choices, tied)
    proof gathering_keeps_ties(tie, axes, choices, tied, ties[..at])
    proof gathering_chains(tie, axes, tied, ties)
    axes.retain(axis => not tie.includes(axis))
    prove every axis in axes {
      every choice in axis.choices { not tied.has(choice) }
    }

    prove every i in 0..axes.size {
      every j in 0..i { are_apart(axes[i], axes[j]) }
    }

    axes.push(Axis.new(tied) catch _ {
      lengths = tied.map(choice => "{choice.name} has {choice.values.size}").join(", ")
      fail source.error_at(tie.span.start, "tied lists need equal lengths: {lengths}")
    })
  }

  axes.sorted_by(axis => axis.choices.map(choice => choice.span.start).sorted())
}

// Returns the lists of every axis that the tie names a list of.
fn Tie.gather(self, axes: [Axis]) -> List<Choice> {
  claim is_gathered(self, axes, result)

  axes.filter(axis => @includes(axis)).flat_map(axis => axis.choices)
}

spec fn is_gathered(tie: Tie, axes: [Axis], tied: [Choice]) -> Bool {
  (every axis in axes {
    if tie.includes(axis) {
      every choice in axis.choices { tied.has(choice) }
    }
  })
    and every choice in tied {
      any axis in axes { tie.includes(axis) and axis.choices.has(choice) }
    }
}

proof fn tie_is_gathered(tie: Tie, axes: [Axis], choices: [Choice], tied: [Choice]) {
  require has_each_on_one(axes, choices), is_gathered(tie, axes, tied)

  claim every choice in choices {
    if tie.names.has(choice.name) { tied.has(choice) }
  }

  claim every choice in tied { choices.has(choice) }
  claim every axis in axes {
    tie.includes(axis) or every choice in axis.choices { not tied.has(choice) }
  }

  claim if tie.has_equal_lengths(choices) {
    every a in tied {
      every b in tied { a.values.size == b.values.size }
    }
  }
}

fn Tie.includes(self, axis: Axis) -> Bool { axis.choices.any(choice => @names.has(choice.name)) }

// Whether each of these lists is on just one axis, and the axes have no others.
pub spec fn has_each_on_one(axes: [Axis], choices: [Choice]) -> Bool {
  (every choice in choices {
    any axis in axes { axis.choices.has(choice) }
  })
    and (every axis in axes {
      every choice in axis.choices { choices.has(choice) }
    })
    and every i in 0..axes.size {
      every j in 0..i { are_apart(axes[i], axes[j]) }
    }
}

pub spec fn are_apart(a: Axis, b: Axis) -> Bool {
  every choice in a.choices { not b.choices.has(choice) }
}

pub spec fn Tie.is_among(self, choices: [Choice]) -> Bool {
  every name in @names {
    any choice in choices { choice.name == name }
  }
}

pub spec fn Tie.has_equal_lengths(self, choices: [Choice]) -> Bool {
  every a in choices {
    every b in choices {
      if @names.has(a.name) and @names.has(b.name) { a.values.size == b.values.size }
    }
  }
}

// Whether a group of the lists has all of the tie's, or none of them.
pub spec fn Tie.is_kept_by(self, group: [Choice], choices: [Choice]) -> Bool {
  every a in group {
    every b in choices {
      if @names.has(a.name) and @names.has(b.name) { group.has(b) }
    }
  }
}

// Whether ties link a whole group of lists, so that any way to split it would split a tie.
pub spec fn are_chained(group: [Choice], ties: [Tie]) -> Bool {
  every side: Set<Text> {
    if splits_no_tie(side, ties) {
      every a in group {
        every b in group { side.has(a.name) == side.has(b.name) }
      }
    }
  }
}

pub spec fn splits_no_tie(side: Set<Text>, ties: [Tie]) -> Bool {
  every tie in ties {
    every a in tie.names {
      every b in tie.names { side.has(a) == side.has(b) }
    }
  }
}

proof fn gathering_keeps_ties(
  tie: Tie,
  axes: [Axis],
  choices: [Choice],
  tied: [Choice],
  earlier: [Tie],
) {
  require is_gathered(tie, axes, tied)
  require every other in earlier {
    every axis in axes { other.is_kept_by(axis.choices, choices) }
  }

  claim every other in earlier { other.is_kept_by(tied, choices) }
}

proof fn gathering_chains(tie: Tie, axes: [Axis], tied: [Choice], ties: [Tie]) {
  require is_gathered(tie, axes, tied), ties.has(tie)
  require every axis in axes { are_chained(axis.choices, ties) }

  claim are_chained(tied, ties)

  // Each gathered axis is on one side, and has a list of the tie, so all are on the tie's side.
  prove every side: Set<Text> {
    if splits_no_tie(side, ties) {
      every a in tied { side.has(a.name) == side.has(tie.names[0]) }
    }
  }
}
