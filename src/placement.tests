import ./hints { BadHint }

fn placement_of(text: Str) -> Placement { Placement(hints.parse("hints", text)) }

test "a nest places each tag but its first, and nests join up" {
  placement = placement_of("nest: c, d\nnest: a, b, c")
  expect placement.nesting.lineage("d") == ["a", "b", "c", "d"]
  expect placement.places("b") and not placement.places("a")
}

test "hints can be repeated, and a top tag can start a nest or be weak" {
  placement = placement_of("nest: a, b\ntop: a, w\nweak: w, w\n".repeat(2))
  expect placement.nesting.lineage("b") == ["a", "b"]
  expect placement.top.keys() == ["a", "w"] and placement.weak.keys() == ["w"]
}

test "a nest that clashes with another hint is refused" {
  (text, line_number, message) = each(
    ("nest: a, c\nnest: b, c", 2, `"c" can't be directly inside both "a" and "b"`),
    ("nest: a, b, c\nnest: a, c", 2, `"c" can't be directly inside both "b" and "a"`),
    ("top: b\nnest: a, b", 2, `"b" can't be both at the top and inside "a"`),
    ("nest: a, b\ntop: b", 1, `"b" can't be both at the top and inside "a"`),
    ("nest: a, a", 1, `putting "a" inside "a" makes a circle`),
    ("nest: b, c\nnest: c, a\nnest: a, b\nnest: a, z", 3, `putting "b" inside "a" makes a circle`),
    ("weak: a\nnest: a, b", 2, `"a" is weak, so it can't be in a nest`),
    ("nest: a, b\nweak: b", 1, `"b" is weak, so it can't be in a nest`),
  )
  expect placement_of(text) fails BadHint { file_name: "hints", line_number, message: "{message}" }
}
