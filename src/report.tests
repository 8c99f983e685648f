import ./entries { Entry }
import ./links { Bookmark }
import ./samples { bookmarks_tagged, texts_of }

fn report_on(bookmarks: [Bookmark]) -> Text {
  rules = filing.Rules { max_depth: 2, min_links: 2, threshold: 80 }
  write(filing.organize(bookmarks, rules), "Unsorted")
}

expect report_on(bookmarks_tagged([(2, "a"), (1, "")])) == "tag,folder,address,title\n"

test "a tag is reported whether it was too deep, too rare or second best" {
  groups = [
    (2, "deep python code"),
    (1, "python code Later"),
    (1, "code"),
    (1, "Later"),
    (1, "odd"),
  ]
  expect report_on(bookmarks_tagged(groups)) == """
    tag,folder,address,title
    deep,code > python,https://example.com/0,
    deep,code > python,https://example.com/1,
    Later,code > python,https://example.com/2,
    Later,Unsorted,https://example.com/4,
    odd,Unsorted,https://example.com/5,

    """
}

test "a title can't break its row or run as a formula" {
  bookmark = Bookmark { key: "a:", address: "a:", title: "=SUM(\"1\",2)", tags: ["x"] }
  expect report_on([bookmark]).lines()[1] == `x,Unsorted,a:,"'=SUM(""1"",2)"`
}

test "any tag, address and title read back from their row" (tag: Text, address: Text, title: Text) {
  bookmark = Entry { address, title, note: "", saved: none, tags: [tag] }.bookmark() else return
  rows = csv.rows(report_on([bookmark]), ',')
  expect rows.size == 1 + bookmark.tags.size
  for i, lost in bookmark.tags {
    var cells = rows[i + 1].map(cell => "{csv.unescape_formula(cell)}")
    if has_to_be_exact(bookmark.address) { cells[2] = rows[i + 1][2] }
    expect cells == [lost, "Unsorted", bookmark.address, bookmark.title]
  }
}

// Whether `address` has a letter or digit at its start, and after each semicolon that anything but
// another one follows.
fn has_to_be_exact(address: Str) -> Bool {
  for at, byte in address.bytes {
    starts_cell = at == 0 or address[at - 1] == ';'
    if starts_cell and not (byte.is_letter() or byte.is_digit() or byte == ';') { return false }
  }

  true
}

test "an address with a sign after a comma is reported as it is" {
  address = each("https://maps.example/place/Paris,+France/@40.7,-74.0,15z", "a,'-")
  bookmark = Bookmark { key: address, address, tags: ["x"] }
  expect csv.rows(report_on([bookmark]), ',')[1][2] == address
}

fn awkward_texts() -> List<Text> {
  texts_of(["x", ",", ";", "=", "+", "-", "@", "＝", "'", "\""], 3)
}

test "an ordinary CSV reader finds a web address unchanged, whatever else is in its row" {
  for text in awkward_texts() {
    address = "https://a.example/{text.replace(";", ";id")}x"
    bookmark = Bookmark { key: address, address, title: text, tags: [text] }
    expect csv.rows(report_on([bookmark]), ',')[1][2] == address
  }
}

test "no cell is a formula, whether a spreadsheet splits the rows at commas or at semicolons" {
  for start in awkward_texts() {
    text = "{start}RUN()"
    bookmark = Bookmark { key: text, address: text, title: text, tags: [text] }
    row = report_on([bookmark]).lines()[1]
    for cell in csv.rows(row, ',')[0] + row.split(';').map(part => "{part.trim_chars("\"")}") {
      expect not ["=", "+", "-", "@", "＝"].any(sign => cell.starts_with(sign))
    }
  }
}
