import server/scenarios { run_command }
import ./runs { saved_entries, with_export }
import ./samples { texts_of }

expect tidy(" https://a.example/x\r\n\ty z\0 ") == "https://a.example/xy z%00"

test "spellings that a browser doesn't tell apart have one key" {
  (first, second) = each(
    ("https://a.example/", "HTTPS://A.Example"),
    ("https://a.example/?q", "https://a.example:443?q"),
    ("http://[::1]/", "http://[::1]:80"),
    ("ftp://a.example/", "FTP://a.example:21"),
    ("https://a.example/K%C3%B6ln%20Dom", "https://a.example/Köln Dom"),
    ("https://a.example/?q=%22%3Cb%3E%22", `https://A.example?q="<b>"`),
    ("https://a.example/100%#a#b", "https://A.example:443/100%#a#b"),
  )
  expect key(first) == key(second)
}

test "addresses that may be different pages have different keys" {
  addresses: List<Str> = [
    "https://a.example/x",
    "http://a.example/x",
    "https://www.a.example/x",
    "https://a.example:80/x",
    "https://ann@a.example/x",
    "https://Ann@a.example/x",
    "https://a.example/X",
    "https://a.example/x/",
    "https://a.example/x?",
    "https://a.example/x?page=2",
    "https://a.example/x#top",
    "https://a.example/x/y",
    "https://a.example/x%2Fy",
    "https://a.example/x#a#b",
    "https://a.example/x#a%23b",
    "https://a.example/x?a|b",
    "https://a.example/x?a%7Cb",
    "https://a.example/100%",
    "https://a.example/100%25",
    "https://münchen.example/x",
    "javascript://A",
    "javascript://a",
    "a.example/x",
  ]
  expect Set.of(addresses.map(address => key(address))).size == addresses.size
}

test "a key is its own key" (rest: Text) {
  once = key(tidy("HTTP://A.example{rest}"))
  expect key(once) == once
}

const pieces: List<Str> = [
  "a", "A", "/", "?", "#", "%", "%25", "%23", "%2F", "|", "%7C", "^", "%5E", "\\", "%5C", ".", "+",
  "%2f", "g", "G", "2", "é", "%c3%A9", "<", "%3c",
]

// What a server is asked for: each byte, and whether it comes as an escape.
fn request_for(ending: Str) -> List<(u8, Bool)> {
  var request = List<(u8, Bool)>(), rest = ending.bytes
  while rest.first() is some(byte) {
    if byte == '%' and rest.slice(1, 3)?.parse_digits(16) is some(escaped) {
      request.push((u8(escaped), true))
      rest = rest[3..]
    } else {
      request.push((byte, byte >= 128 or byte == '<'))
      rest = rest[1..]
    }
  }

  request
}

test "two endings share a key just if they ask a server for the same thing" {
  // Each ending is compared with the first that has its key, and the first that has its request.
  var by_key = Map<Text, Text>(), by_request = Map<List<(u8, Bool)>, Text>()
  for ending in texts_of(pieces, 3) {
    expect by_key.get_or_insert(key("https://a.example/{ending}"), ending)
      == by_request.get_or_insert(request_for(ending), ending)
  }
}

test "an escape's case doesn't count in any part after a web address's host" {
  start = "{each("http", "https", "ftp")}://a.example{each("/", "?", "#")}"
  expect key("{start}%c3%a9%2f") == key("{start}%C3%A9%2F")
}

test "an escape's case counts anywhere else" {
  address =
    each("https://ann*@a.example/", "file:///*", "ws://a.example/*", "a.example/*", "data:,*")
  expect key(address.replace("*", "%2f")) != key(address.replace("*", "%2F"))
}

test "the slash after a bare host doesn't count if the host has an accent" {
  expect key("https://münchen.example") == key("https://münchen.example/")
}

test "case and a default port don't count, whatever the host and whatever follows it" (rest: Text) {
  ending = each("", "/{rest}", "?{rest}", "/a\\{rest}")
  for host in ["a.example", "münchen.example", "пример.example", "例え.example", "[::a]"] {
    expect key(tidy("https://{host}{ending}"))
      == key(tidy("HTTPS://{unicode.upper(host)}:443{ending}"))
  }
}

test "hosts that a browser tells apart have different keys" {
  (first, second) = each(
    ("münchen", "munchen"),
    ("İ", "i"),
    ("straße", "strasse"),
    ("ΟΣ", "ος"),
    ("a\\@b", "a\\@B"),
  )
  expect key("https://{first}/") != key("https://{second}/")
}

test "an address inside another is compared exactly" {
  start = each("view-source:", "https:/go?to=", "//a.example/go?to=")
  expect key("{start}https://b.example") != key("{start}https://B.example")
}

test "the case of a percent escape doesn't make another link" with scenarios {
  addresses = [
    "http://x.example/%c3%a9", "http://x.example/é", "http://x.example/%C3%A9",
    "http://x.example/a%2fb", "http://x.example/a%2Fb", "http://x.example/a%2FB",
    "http://x.example/a/b", "javascript:go(%c3%a9)", "javascript:go(%C3%A9)",
  ]
  dates = [3, 1, 2, 4, 5, 6, 7, 8, 9]
  links = List.filled_by(addresses.size, i => {
    "<DT><A HREF=\"{addresses[i]}\" ADD_DATE=\"{dates[i]}\" TAGS=\"t{i + 1}\">T{i + 1}</A>\n"
  })

  with_export("<DL><p>\n{links.join("")}</DL><p>\n", () => {
    expect run_command("in -o out -r lost").exit_code == 0
    expect saved_entries() == """
      <DT><A HREF="http://x.example/%c3%a9" ADD_DATE="1" TAGS="t1,t2,t3">T1</A>
      <DT><A HREF="http://x.example/a%2fb" ADD_DATE="4" TAGS="t4,t5">T4</A>
      <DT><A HREF="http://x.example/a%2FB" ADD_DATE="6" TAGS="t6">T6</A>
      <DT><A HREF="http://x.example/a/b" ADD_DATE="7" TAGS="t7">T7</A>
      <DT><A HREF="javascript:go(%c3%a9)" ADD_DATE="8" TAGS="t8">T8</A>
      <DT><A HREF="javascript:go(%C3%A9)" ADD_DATE="9" TAGS="t9">T9</A>
      """
  })
}
