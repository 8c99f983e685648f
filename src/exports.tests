test "an old export is read in the character set that it names, and none is guessed" {
  meta = `<META HTTP-EQUIV="Content-Type" CONTENT="text/html; charset=ISO-8859-1">`
  link = concat(["<A HREF=x>caf", [0xe9], "</A>"])
  expect read(concat([meta, link]))[0].title == "café"
  expect read(link) fails BadExport { .. }
}
