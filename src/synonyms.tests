test "a spelling can't be in two lines, even if they agree" {
  second = each("same: c, B", "same: B, c", "same: B, a", "same: B")
  expect Synonyms(hints.parse("hints", "same: a, b\ntop: a\n{second}")) fails BadHint {
    file_name: "hints",
    line_number: 3,
    message: `"B" is in two same lines`,
  }
}

test "one line can repeat a spelling" {
  expect Synonyms(hints.parse("hints", "same: JS, js, JS")).name("Js") == "JS"
}
