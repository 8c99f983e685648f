expect tidy(" https://a.example/x\r\n\ty z\0 ") == "https://a.example/xy z%00"

test "spellings that a browser doesn't tell apart have one key" {
  (first, second) = each(
    ("https://a.example/", "HTTPS://A.Example"),
    ("https://a.example/?q", "https://a.example:443?q"),
    ("http://[::1]/", "http://[::1]:80"),
    ("https://a.example/K%C3%B6ln%20Dom", "https://a.example/Köln Dom"),
  )
  expect key(first) == key(second)
}

test "addresses that may be different pages have different keys" {
  addresses: List<Str> = [
    "https://a.example/x",
    "http://a.example/x",
    "https://www.a.example/x",
    "https://a.example:80/x",
    "https://ann@a.example/x",
    "https://Ann@a.example/x",
    "https://a.example/X",
    "https://a.example/x/",
    "https://a.example/x?",
    "https://a.example/x?page=2",
    "https://a.example/x#top",
    "https://a.example/x/y",
    "https://a.example/x%2Fy",
    "https://münchen.example/x",
    "javascript://A",
    "javascript://a",
    "a.example/x",
  ]
  expect Set.of(addresses.map(address => key(address))).size == addresses.size
}

test "a key is its own key" (rest: Text) {
  once = key(tidy("HTTP://A.example{rest}"))
  expect key(once) == once
}
