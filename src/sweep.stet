// What a sweep's text means: its axes, and the file that each combination of their steps makes.
import big { Nat }
import scan
import ./axis { Axis }
import ./condition { Condition }
import ./copy_line { CopyLine }
import ./digests { LastLine }
import ./encoding { Encoding }
import ./grid { is_combination }
import ./layout { spell_number }
import ./ledger { Combination }
import ./template { Choice, Piece, Reference, Span, Template }
import ./tying { Tie }
import ./values { Value }

part sweep_proofs

// A combination has a step for each axis, and is passed around as `steps`.
pub type Sweep {
  pub readonly axes: List<Axis>,
  pub readonly places: Map<Text, Place>,  // These are by name, in the order of the text.
  pub readonly references: List<Reference>,
  pub readonly number_spans: List<Span>,
  pub readonly ties: List<Tie>,
  pub readonly exclusions: List<Exclusion>,
  pub readonly copy_lines: List<CopyLine>,
  pub readonly pieces: List<Piece>,
  pub readonly last_line: LastLine,
}
  claim are_places_of(@places, @axes)
  // The lists of a tie are on one axis.
  claim every tie in @ties {
    every a in tie.names {
      every b in tie.names {
        @places.has(a) and @places.get(a)?.axis == @places.get(b)?.axis
      }
    }
  }

// Which axis a list belongs to, and which of that axis's lists it is.
pub data Place { axis: Size, member: Size }

pub data Exclusion { condition: Condition, span: Span }

// `encoding` is for the runs' files.
pub fn Sweep.parse(text: Str, encoding: Encoding = Encoding {}) -> Sweep {
  // It has the lists that were typed, and no others.
  claim if succeeds {
    Template.parse(text, encoding) returns typed
      and result.pieces == typed.pieces
      and result.last_line == typed.last_line
      and (every choice in typed.choices {
        result.places.has(choice.name) and result.choice(choice.name) == choice
      })
      and every name, _ in result.places {
        any choice in typed.choices { choice.name == name }
      }
  }

  // Its ties, exclusions and @@copy lines are those of the @@ lines.
  claim if succeeds {
    Template.parse(text, encoding) returns typed
      and read_directives(text, typed.directives, typed.choices)
        == (result.ties, result.exclusions, result.copy_lines)
  }

  // Lists that no chain of ties links are on different axes.
  claim if succeeds {
    every axis in result.axes { tying.are_chained(axis.choices, result.ties) }
  }

  Template { pieces, choices, references, number_spans, directives, last_line } =
    Template.parse(text, encoding)
  (ties, exclusions, copy_lines) = read_directives(text, directives, choices)
  axes = tying.make_axes(choices, ties, scan.new(text))
  places = find_places(axes, choices)
  Sweep { axes, places, references, number_spans, ties, exclusions, copy_lines, pieces, last_line }
}

fn read_directives(
  text: Str,
  spans: [Span],
  choices: [Choice],
) -> (List<Tie>, List<Exclusion>, List<CopyLine>) {
  claim if succeeds {
    every tie in result.0 { tie.is_among(choices) }
  }

  var ties = List<Tie>(), exclusions = List<Exclusion>(), copy_lines = List<CopyLine>()
  for span in spans {
    match read_directive(text, span, choices) {
      :tie(tie) => ties.push(tie)
      :exclusion(exclusion) => exclusions.push(exclusion)
      :copy_line(line) => {
        if copy_lines.any(earlier => earlier.name == line.name) {
          fail scan.new(text).error_at(span.start, "two copies would be named {line.name}")
        }

        copy_lines.push(line)
      }
    }
  }

  (ties, exclusions, copy_lines)
}

type Directive = tie(Tie) | exclusion(Exclusion) | copy_line(CopyLine)

fn read_directive(text: Str, span: Span, choices: [Choice]) -> Directive {
  claim if succeeds and result is :tie(tie) { tie.is_among(choices) }

  // The text above the line is kept, so that an error has the right line number.
  var input = scan.new(text[..span.end])
  _ = input.eat(text[..span.start])
  input.expect_token("@@")
  match template.read_name(edit input) {
    "tie" => :tie(Tie { names: tying.read_names(edit input, choices), span })
    "exclude" => :exclusion(Exclusion { condition: Condition.read(edit input, choices), span })
    "copy" => :copy_line(CopyLine.read(edit input, span))
    else => fail input.error_at(span.start, "expected @@tie, @@exclude or @@copy")
  }
}

fn find_places(axes: [Axis], choices: [Choice]) -> Map<Text, Place> {
  proved require template.has_distinct_names(choices) and tying.has_each_on_one(axes, choices)

  claim are_places_of(result, axes)

  var places = Map<Text, Place>()
  for at, choice in choices {
    invariant every name, place in places { listed_at(axes, place)?.name == name }
    invariant every done in choices[..at] { places.has(done.name) }

    places[choice.name] = find_place(axes, choice.name)
  }

  places
}

// Whether `places` says where each list of each axis is, and has nothing else.
spec fn are_places_of(places: Map<Text, Place>, axes: [Axis]) -> Bool {
  (every name, place in places { listed_at(axes, place)?.name == name })
    and every index, axis in axes {
      every choice in axis.choices {
        places.get(choice.name) is some(place)
          and place.axis == index
          and listed_at(axes, place) == choice
      }
    }
}

spec fn listed_at(axes: [Axis], place: Place) -> Choice? {
  axes.get(place.axis)?.choices.get(place.member)
}

fn find_place(axes: [Axis], name: Str) -> Place {
  claim listed_at(axes, result)?.name == name

  for index, axis in axes {
    if template.find_choice(axis.choices, name) is some(member) {
      return Place { axis: index, member }
    }
  }

  panic("every list is on an axis")
}

pub fn Sweep.sizes(self) -> List<Size> {
  claim result.size == @axes.size and every i, axis in @axes { result[i] == axis.positions.size }

  @axes.map(axis => axis.size())
}

// Returns the number of combinations before exclusions.
pub fn Sweep.combination_count(self) -> Nat {
  claim result.value() == grid.count(@sizes())

  var product = Nat.from_u64(1)
  for size in @sizes() { product = product.mul(Nat.from_u64(u64(size))) }
  product
}

pub fn Sweep.has_at_most(self, combinations: Size) -> Bool {
  claim result == (grid.count(@sizes()) <= combinations)

  @combination_count().compare(Nat.from_u64(u64(combinations))) <= 0
}

pub fn Sweep.choice(self, name: Str) -> read Choice {
  place = @places[name]
  @axes[place.axis].choices[place.member]
}

// Returns the name of the list that's written, repeated or tied at this offset of the text.
pub fn Sweep.name_at(self, offset: Size) -> Text? {
  @places.keys().last_where(name => @choice(name).span.touches(offset))
    else @references.first_where(reference => reference.span.touches(offset))?.name
    else @ties.first_where(tie => tie.span.touches(offset)).map(tie => tie.names[0])
}

// Where in a list a combination is, counting the list's values as they were typed.
pub spec fn Sweep.position(self, name: Str, steps: [Size]) -> Int? {
  place = try @places.get(name)
  (try @axes.get(place.axis)).positions.get(try steps.get(place.axis))
}

pub spec fn Sweep.value_at(self, name: Str, steps: [Size]) -> Value? {
  (try listed_at(@axes, try @places.get(name))).values.get(try @position(name, steps))
}

pub fn Sweep.value(self, name: Str, steps: [Size]) -> read Value {
  claim @value_at(name, steps) == result

  place = @places[name]
  @axes[place.axis].value(place.member, steps[place.axis])
}

// Returns the axes whose lists a condition reads, in order.
pub fn Sweep.axes_in(self, condition: Condition) -> List<Size> {
  var names = Set<Text>()
  condition.add_names(edit names)
  Set.of(names.map(name => @places[name].axis)).keys().sorted()
}

pub fn Sweep.names(self) -> List<Text> {
  claim result.strictly_sorted((a, b) => a < b)
  claim every name: Text { result.has(name) == @places.has(name) }

  @places.keys().sorted()
}

pub fn Sweep.combination(self, steps: [Size]) -> Combination {
  claim @is_known_as(steps, result)

  names = @names()
  Combination { ids: names.map(name => @value(name, steps).id), names }
}

// Whether the combination has each list's name and value, in the order of the names.
pub spec fn Sweep.is_known_as(self, steps: [Size], known: Combination) -> Bool {
  known.is_well_formed()
    and (every name, _ in @places { known.names.has(name) })
    and every i, name in known.names { @value_at(name, steps)?.id == known.ids[i] }
}

// Whether a run's file has its number in it.
pub fn Sweep.is_numbered(self) -> Bool { @pieces.any(piece => piece is :number) }

// Returns the input file of a combination, as the run with this number.
pub fn Sweep.render(self, steps: [Size], number: Int) -> Text {
  claim result.bytes == @file_at(steps, number)
  claim if not @is_numbered() { result.bytes == @file_at(steps, 0) }

  var file = ""
  for piece in @pieces {
    match piece {
      :fixed(text) => file.add(text)
      :value(name) => file.add(@value(name, steps).text)
      :number => file.add(spell_number(number))
    }
  }

  file
}

pub spec fn Sweep.file_at(self, steps: [Size], number: Int) -> [u8] {
  @pieces.flat_map(piece => @filled_in(piece, steps, number))
}

spec fn Sweep.filled_in(self, piece: Piece, steps: [Size], number: Int) -> [u8] {
  match piece {
    :fixed(text) => text.bytes
    :value(name) => if @value_at(name, steps) is some(value) { value.text.bytes } else { [] }
    :number => spell_number(number).bytes
  }
}

// Returns where the lists' values and the number are in what `render` returns.
pub fn Sweep.value_spans(self, steps: [Size], number: Int) -> List<Span> {
  var spans = List<Span>(), offset = 0
  for piece in @pieces {
    start = offset
    offset += match piece {
      :fixed(text) => text.size
      :value(name) => @value(name, steps).text.size
      :number => spell_number(number).size
    }

    if piece is not :fixed(_) { spans.push(Span { start, end: offset }) }
  }

  spans
}

// Returns how many bytes of a run's file a part of one line makes. It's a few too many for each
// {{="text"}}, which is near enough to scroll by.
pub fn Sweep.rendered_size(self, typed: Span, steps: [Size], number: Int) -> Size {
  var size = typed.end - typed.start
  for name, _ in @places {
    size += growth(@value(name, steps).text, @choice(name).span, typed)
  }

  for reference in @references {
    size += growth(@value(reference.name, steps).text, reference.span, typed)
  }

  size + @number_spans.sum(span => growth(spell_number(number), span, typed))
}

// Returns how much longer `typed` gets when these braces are replaced by the value.
fn growth(value: Str, braces: Span, typed: Span) -> Int {
  if not typed.start <= braces.start < typed.end { return 0 }

  covered = min(braces.end, typed.end) - braces.start
  if braces.end <= typed.end { value.size - covered } else { min(value.size - covered, 0) }
}

// Counts the @@ lines above this offset of the text, which a run's file doesn't have.
pub fn Sweep.directives_above(self, offset: Size) -> Size {
  @ties.count(tie => tie.span.end < offset)
    + @exclusions.count(line => line.span.end < offset)
    + @copy_lines.count(line => line.span.end < offset)
}
