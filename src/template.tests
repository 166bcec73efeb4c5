// Returns the text with <name> in place of each value, or where and why it's refused.
fn outline(text: Str) -> Text {
  template = Template.parse(text) catch e { return "{e.line}:{e.column} {e.message}" }
  template.pieces
    .map(piece => match piece {
      :fixed(fixed) => fixed
      :value(name) => "<{name}>"
      :number => "<#>"
    })
    .join("")
}

test "a list is named after the word before it, unless it has a name of its own" {
  expect outline(`dt = {{1, 2}} fs`) == "dt = <dt> fs"
  expect outline(`{"ΔT": {{1, 2}}}`) == `{"ΔT": <ΔT>}`
  expect outline(`temp 1.0e5 {{1}} {{ stop : 2 }}`) == "temp 1.0e5 <temp> <stop>"
  expect outline(`--time={{01:00, 02:00}}`) == "--time=<time>"
  expect outline(`size {{{1, 2}}}`) == `size {<size>}`
}

test "a list's values and place are kept" {
  [choice] = Template.parse(`n = {{1..2, 1}};`).choices else panic("there's one list")
  expect choice.values.map(value => value.text) == ["1", "2", "1"]
  expect choice.span == Span { start: 4, end: 15 }
}

test "a value can be repeated, even above its list" {
  expect outline(`log {{=n}}, n {{1, 2}}, {{ = n }}`) == "log <n>, n <n>, <n>"
}

test "the run's number can go anywhere, and isn't a list" {
  expect outline(`log m{{=#}}.log {{ = # }} {{="#"}} c {{#}}`) == "log m<#>.log <#> # c <c>"
  expect Template.parse(`log {{=#}}`).choices.is_empty()
  expect outline(`a {{=#1}}`) == `1:7 expected }} to close the {{`
}

test "@@ lines are left out, and quoted text is put in as it is" {
  expect outline("a\n  @@tie x y\nb @@\n@@exclude") == "a\nb @@\n"
  expect outline(`{{="@@"}} {{="{{"}}`) == `@@ {{`
}

test "a file with no lists is left as it is" (text: Text) {
  plain = text.replace(`{`, `{ `).replace("@", "@ ")
  expect outline(plain) == plain
}

test "mistakes are reported where they are" {
  expect outline("a\nb \{\{1, 2\n}}") == `2:9 expected }} to close the {{`
  expect outline(`a {{1, 2 b {{3}}`) == `1:12 expected }} to close the {{`
  expect outline(`box {{1}} {{2}}`).starts_with("1:11 this list needs a name")
  expect outline(`a {{1}} a {{2}}`).starts_with("1:11 two lists are named a")
  expect outline(`a {{gpu:1, gpu:2}}`).starts_with("1:9 put a space")
  expect outline(`a {{=b}}`) == "1:3 no list is named b"
}
