// What a sweep's text means: its axes, and the file that each combination of their steps makes.
import big { Nat }
import scan
import ./axis { Axis }
import ./condition { Condition, Operand }
import ./ledger { Combination }
import ./template { Choice, Piece, Reference, Span, Template }
import ./tying { Tie }
import ./values { Value }

// A combination has a step for each axis, and is passed around as `steps`.
pub type Sweep {
  pub readonly axes: List<Axis>,
  pub readonly places: Map<Text, Place>,  // These are by name, in the order of the text.
  pub readonly references: List<Reference>,
  pub readonly ties: List<Tie>,
  pub readonly exclusions: List<Exclusion>,
  pieces: List<Piece>,
}

// Which axis a list belongs to, and which of that axis's lists it is.
pub data Place { axis: Size, member: Size }

pub data Exclusion { condition: Condition, span: Span }

// `exclusion` is a position in the sweep's exclusions.
pub type Verdict = permitted | excluded(exclusion: Size) | undefined(exclusion: Size, reason: Text)

// `line_break` is what each LF of the text becomes in a run's file.
pub fn Sweep.parse(text: Str, line_break: Str = "\n") -> Sweep {
  Template { pieces, choices, references, directives } = Template.parse(text, line_break)
  var ties = List<Tie>(), exclusions = List<Exclusion>()
  for span in directives {
    // The text above the line is kept, so that an error has the right line number.
    var input = scan.new(text[..span.end])
    _ = input.eat(text[..span.start])
    input.expect_token("@@")
    match template.read_name(edit input) {
      "tie" => ties.push(Tie { names: tying.read_names(edit input, choices), span })
      "exclude" =>
        exclusions.push(Exclusion { condition: Condition.read(edit input, choices), span })
      else => fail input.error_at(span.start, "expected @@tie or @@exclude")
    }
  }

  axes = tying.make_axes(choices, ties, scan.new(text))
  places = Map.of(choices, choice => (choice.name, find_place(axes, choice.name)))
  Sweep { axes, places, references, ties, exclusions, pieces }
}

fn find_place(axes: [Axis], name: Str) -> Place {
  for index, axis in axes {
    if template.find_choice(axis.choices, name) is some(member) {
      return Place { axis: index, member }
    }
  }

  panic("every list is on an axis")
}

pub fn Sweep.sizes(self) -> List<Size> { @axes.map(axis => axis.size()) }

// Returns the number of combinations before exclusions.
pub fn Sweep.combination_count(self) -> Nat {
  var product = Nat.from_u64(1)
  for size in @sizes() { product = product.mul(Nat.from_u64(u64(size))) }
  product
}

pub fn Sweep.has_at_most(self, combinations: Size) -> Bool {
  @combination_count().compare(Nat.from_u64(u64(combinations))) <= 0
}

pub fn Sweep.choice(self, name: Str) -> read Choice {
  place = @places[name]
  @axes[place.axis].choices[place.member]
}

// Returns the name of the list that's written, repeated or tied at this offset of the text.
pub fn Sweep.name_at(self, offset: Size) -> Text? {
  @places.keys().last_where(name => @choice(name).span.touches(offset))
    else @references.first_where(reference => reference.span.touches(offset))?.name
    else @ties.first_where(tie => tie.span.touches(offset)).map(tie => tie.names[0])
}

pub fn Sweep.value(self, name: Str, steps: [Size]) -> read Value {
  place = @places[name]
  @axes[place.axis].value(place.member, steps[place.axis])
}

// One exclusion that holds settles it, even if another is undefined, so their order doesn't matter.
pub fn Sweep.judge(self, steps: [Size]) -> Verdict {
  var verdict = Verdict.permitted
  for index, exclusion in @exclusions {
    holds = exclusion.condition.holds(name => Operand.of(@value(name, steps))) catch e {
      verdict = :undefined(index, e.reason)
      continue
    }

    if holds { return :excluded(index) }
  }

  verdict
}

pub fn Sweep.combination(self, steps: [Size]) -> Combination {
  names = @places.keys().sorted()
  Combination { ids: names.map(name => @value(name, steps).id), names }
}

// Returns the input file of a combination.
pub fn Sweep.render(self, steps: [Size]) -> Text {
  var file = ""
  for piece in @pieces {
    match piece {
      :fixed(text) => file.add(text)
      :value(name) => file.add(@value(name, steps).text)
    }
  }

  file
}

// Returns where the lists' values are in what `render` returns.
pub fn Sweep.value_spans(self, steps: [Size]) -> List<Span> {
  var spans = List<Span>(), offset = 0
  for piece in @pieces {
    match piece {
      :fixed(text) => offset += text.size
      :value(name) => {
        start = offset
        offset += @value(name, steps).text.size
        spans.push(Span { start, end: offset })
      }
    }
  }

  spans
}

// Counts the @@ lines above this offset of the text, which a run's file doesn't have.
pub fn Sweep.directives_above(self, offset: Size) -> Size {
  @ties.count(tie => tie.span.end < offset) + @exclusions.count(line => line.span.end < offset)
}
