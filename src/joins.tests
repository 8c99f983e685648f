// Checks that a file with two exports is always refused, and that one with a single export isn't.
import server/scenarios
import ./entries { BadExport }
import ./exports
import ./runs { expect_refusal, with_export }
import ./sample_exports { doctype }

const list = """
  <DL><p>
  <DT><H3>F</H3>
  <DL><p>
  <DT><A HREF="a:" TAGS="x">A</A>
  <DD>my note
  </DL><p>
  <DT><A HREF="b:">B</A>
  <DD>last note
  </DL><p>
  """

const heading = """
  <!-- This is an automatically generated file. -->
  <META HTTP-EQUIV="Content-Type" CONTENT="text/html; charset=UTF-8">
  <TITLE>Bookmarks</TITLE>
  <H1>Bookmarks</H1>
  """

const post = `{"href":"p:","extended":"a </DL> b","time":"2020-01-01T00:00:00Z","tags":"t"}`

type Layout = firefox | bare | one_line | untyped | safari | pocket | pinboard | indented

fn Layout.export(self) -> Text {
  match self {
    :firefox => "{doctype}\n{heading}\n{list}\n"
    :bare => "{doctype}\n{list}\n"
    :one_line => "{doctype}{list}".replace("\n", "").lower_ascii()
    :untyped => "{heading}\n{list}\n"
    :safari => """
      {doctype}
      <HTML>
      {heading}
      <DT><H3 FOLDED>F</H3>
      <DL><p>
      <DT><A HREF="a:">A</A>
      </DL><p>
      <DT><A HREF="b:">B</A>
      </HTML>
      """
    :pocket => """
      <!DOCTYPE html>
      <html><head><title>Pocket Export</title></head>
      <body><h1>Unread</h1>
      <ul><li><a href="a:" tags="x">A</a></li></ul>
      <h1>Read Archive</h1>
      <ul></ul>
      </body></html>
      """
    :pinboard => "[{post},\n{post}]\n"
    :indented => "[\n  {post.replace("\{", "\{\n    ")}\n]"
  }
}

// Returns why `contents` can't be read, if it can't.
fn read_error(contents: [u8]) -> Text? {
  _ = exports.read(contents) catch BadExport(bad) { return bad.message }
  none
}

const joined = "it holds a second export, so please give the exports separately"

expect Layout.all.all(layout => read_error(layout.export()) is none)

test "two whole exports are refused, whatever is between them" {
  (first, second) = (each(Layout.all).export(), each(Layout.all).export())
  for gap in ["", "\r\n", "\u{feff}", "\n<!-- <b>more</b> -->\n", "\nAnd my others:\n"] {
    expect (gap, read_error(first + gap + second)) == (gap, some(joined))
  }
}

test "a second export is refused wherever the first is cut, once its links have begun" {
  (first, second) = (each(Layout.all).export(), each(Layout.all).export())
  start = first.lower_ascii().find_bytes("href") else panic("each layout has a link")
  for size in start..first.size {
    expect (first[..size], read_error(first[..size] + second)) == (first[..size], some(joined))
  }
}

test "a second export is refused if the first is cut in its header" {
  export = Layout.firefox.export()
  for size in doctype.size..doctype.size + heading.size {
    expect read_error(export[..size] + export) == joined
  }
}

test "a second export is refused even if it's empty, cut short or of a kind that isn't read" {
  second = each(
    "[]\n",
    `[{"href":"p:","ti`,
    `{"roots":{}}`,
    "{doctype}\n<DL><p>\n</DL><p>\n",
    "{doctype}\n<TIT",
    "<html><body>My links: <a href=z:>Z</a></body></html>",
  )
  expect read_error(each(Layout.all).export() + second) == joined
}

fn in_utf16(text: Str) -> List<u8> {
  "\u{feff}{text}".to_utf16().flat_map(unit => [u8.wrap(unit), u8(unit >> 8)])
}

test "two exports are refused even if they aren't in the same character set" {
  (first, second) = (Layout.bare.export(), each(Layout.all).export())
  latin = concat(["<META CHARSET=ISO-8859-1><!-- ", [0xe9], " -->{list}"])
  for start in [in_utf16(first), latin] {
    expect read_error(start) is none
    expect read_error(concat([start, second])) == joined
    expect read_error(concat([start, in_utf16(second)])) == joined
  }
}

test "a second list with no header doesn't hide a cut" {
  for size in "<DL><p>".size..list.size - "><p>".size {
    expect (list[..size], read_error(list[..size] + list) is none) == (list[..size], false)
  }
}

test "comments and closing tags can follow an export" {
  export = each(Layout.firefox, Layout.safari, Layout.pocket).export()
  ending = each(
    "<!-- fe01 -->",
    "</BODY></HTML>\n",
    "</DL><p>\n<!-- [{post}] --></html>",
    "<!-- {doctype}\n<DL><p></DL> -->",
    "Exported by Linker [beta]",
  )
  expect exports.read(export + ending).map(link => link.address)
    == exports.read(export).map(link => link.address)
}

test "a title or a note can mention how an export begins" {
  text = each(
    "{doctype}",
    "It has {doctype} and <DL> at the top",
    "Is </html><html> allowed?",
    "Not </ul> <!DOCTYPE html>",
    "<html><body><ul><li><a href=z:>z</a></li></ul></body></html>",
    "<!DOCTYPE html><html><head><title>x</title></head><body><ul><li>y</li></ul></body></html>",
    `[{"href":"p:","time":"2020-01-01T00:00:00Z","tags":"t"}]`,
  )
  link = "<DT><A HREF=a:>{text}</A>\n<DD>{text}\n"
  links = exports.read("{doctype}\n<DL><p>\n{link}{link}</DL><p>\n")
  expect links.map(read => (read.title, read.note)) == List.filled(2, (text, text))
}

test "a page isn't two exports because of its pictures, scripts or examples" {
  links = "<ul><li><a href=a:>A</a></li></ul>\n"
  between = each(
    "<svg><title>Icon</title></svg>",
    "<script>print('<!DOCTYPE html><html><title>x</title>'); all = [{post}]</script>",
    "<pre>[{post}]</pre>",
    "[edit]",
  )
  expect exports.read("<html><body>{links}{between}{links}</body></html>").size == 2
}

test "a bookmarklet or a Pinboard note can hold a whole export" {
  export = "{doctype}<DL><p><DT><A HREF=z:>Z</A></DL><p>"
  script = "javascript:write('{export}[\{}]','{export}{export}')"
  expect exports.read("{doctype}<DL><DT><A HREF=\"{script}\">A</A></DL>")[0].address == script
  expect exports.read("[{post.replace("a </DL> b", export)}]")[0].note == export
}

test "JSON that's only damaged or foreign isn't called two exports" {
  source = each("[{post},\n{post}", `[{"url":"a:","tags":[{"name":"x"}]}]`, "\{\"posts\":[{post}]}")
  expect (read_error(source) else "").starts_with("it isn't a Pinboard export")
}

test "a run on a file that holds a second export saves nothing" with scenarios {
  header = "{doctype}\n<DL><p>\n"
  first = "{header}<DT><A HREF=\"https://a.example/\" ADD_DATE=\"1600000001\" TAGS=\"a\">A</A>\n"
  second = "{header}<DT><A HREF=\"https://b.example/\" TAGS=\"b\">B</A>\n</DL><p>\n"
  posts =
    `[{"href":"https://p.example/","description":"P","time":"2020-01-01T00:00:00Z","tags":"t"}]`
  both = each(
    "{first}</DL><p>\n{posts}\n",
    "{first}<DD>my note\n</DL><p>\n{second}",
    "{first}<DD>my no{second}",
  )
  with_export(both, () => { expect_refusal("in -o out -r lost", 1, "in: {joined}") })
}
