expect tidy(" https://a.example/x\r\n\ty z\0 ") == "https://a.example/xy z%00"

test "spellings that a browser doesn't tell apart have one key" {
  (first, second) = each(
    ("https://a.example/", "HTTPS://A.Example"),
    ("https://a.example/?q", "https://a.example:443?q"),
    ("http://[::1]/", "http://[::1]:80"),
    ("ftp://a.example/", "FTP://a.example:21"),
    ("https://a.example/K%C3%B6ln%20Dom", "https://a.example/Köln Dom"),
    ("https://a.example/?q=%22%3Cb%3E%22", `https://A.example?q="<b>"`),
    ("https://a.example/100%#a#b", "https://A.example:443/100%#a#b"),
  )
  expect key(first) == key(second)
}

test "addresses that may be different pages have different keys" {
  addresses: List<Str> = [
    "https://a.example/x",
    "http://a.example/x",
    "https://www.a.example/x",
    "https://a.example:80/x",
    "https://ann@a.example/x",
    "https://Ann@a.example/x",
    "https://a.example/X",
    "https://a.example/x/",
    "https://a.example/x?",
    "https://a.example/x?page=2",
    "https://a.example/x#top",
    "https://a.example/x/y",
    "https://a.example/x%2Fy",
    "https://a.example/x#a#b",
    "https://a.example/x#a%23b",
    "https://a.example/x?a|b",
    "https://a.example/x?a%7Cb",
    "https://a.example/100%",
    "https://a.example/100%25",
    "https://münchen.example/x",
    "javascript://A",
    "javascript://a",
    "a.example/x",
  ]
  expect Set.of(addresses.map(address => key(address))).size == addresses.size
}

test "a key is its own key" (rest: Text) {
  once = key(tidy("HTTP://A.example{rest}"))
  expect key(once) == once
}

const pieces: List<Text> = [
  "a", "A", "/", "?", "#", "%", "%25", "%23", "%2F", "|", "%7C", "^", "%5E", "\\", "%5C", ".", "+",
]

test "no two plain ASCII endings share a key" {
  var endings: List<Text> = [""]
  for _ in 0..3 {
    endings = endings.flat_map(start => pieces.map(piece => start + piece))
  }

  addresses = Set.of(endings.map(ending => "https://a.example/{ending}"))
  expect Set.of(addresses.map(address => key(address))).size == addresses.size
}

test "the slash after a bare host doesn't count if the host has an accent" {
  expect key("https://münchen.example") == key("https://münchen.example/")
}

test "case and a default port don't count, whatever the host and whatever follows it" (rest: Text) {
  ending = each("", "/{rest}", "?{rest}", "/a\\{rest}")
  for host in ["a.example", "münchen.example", "пример.example", "例え.example", "[::a]"] {
    expect key(tidy("https://{host}{ending}"))
      == key(tidy("HTTPS://{unicode.upper(host)}:443{ending}"))
  }
}

test "hosts that a browser tells apart have different keys" {
  (first, second) = each(
    ("münchen", "munchen"),
    ("İ", "i"),
    ("straße", "strasse"),
    ("ΟΣ", "ος"),
    ("a\\@b", "a\\@B"),
  )
  expect key("https://{first}/") != key("https://{second}/")
}

test "an address inside another is compared exactly" {
  start = each("view-source:", "https:/go?to=", "//a.example/go?to=")
  expect key("{start}https://b.example") != key("{start}https://B.example")
}
