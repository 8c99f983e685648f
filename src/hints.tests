expect parse("hints", "") == []
expect parse("hints", "\u{feff}") == []

test "comments, blank lines, spaces, CRLF and a byte-order mark don't matter" {
  expect parse(
    "hints",
    "\u{feff}# Mine\r\n \t\r\n  # top: x\n same : A ,b,\u{a0}c \r\nweak:to \t read",
  )
    == [
      Hint { file_name: "hints", line_number: 4, kind: :same, tags: ["A", "b", "c"] },
      Hint { file_name: "hints", line_number: 5, kind: :weak, tags: ["to read"] },
    ]
}

test "a tag can hold a colon or a #" {
  expect parse("hints", "nest: lang:c, c#, #net")[0].tags == ["lang:c", "c#", "#net"]
}

test "a line that isn't a hint is refused, with its number" {
  (line, message) = each(
    ("top a", "a hint needs a colon after its first word"),
    ("inside: a, b", `"inside" isn't same, nest, top or weak`),
    ("Top: a", `"Top" isn't same, nest, top or weak`),
    (": a", `"" isn't same, nest, top or weak`),
    ("top:", "a tag is empty"),
    ("weak: a,", "a tag is empty"),
    ("same: a, , b", "a tag is empty"),
    ("nest: a", "nest needs at least two tags"),
  )
  expect parse("hints", "# Mine\n\n{line}\ntop: z") fails BadHint {
    file_name: "hints",
    line_number: 3,
    message: "{message}",
  }
}

test "each line is read, however the lines end" {
  (first, second) = (each("\n", "\r\n", "\r"), each("\n", "\r\n", "\r"))
  expect parse("hints", "# My corrections{first}top: js{second}weak: web{first}") == [
    Hint { file_name: "hints", line_number: 2, kind: :top, tags: ["js"] },
    Hint { file_name: "hints", line_number: 3, kind: :weak, tags: ["web"] },
  ]
}
