test "tracking is taken off, and the rest stays as it was written" {
  (written, cleaned) = each(
    ("/1?utm_source=rss&utm_medium=feed", "/1"),
    ("/2?utm_source=rss&id=7#top", "/2?id=7#top"),
    ("/3?b=2&fbclid=AbC&a=1&gclid=9", "/3?b=2&a=1"),
    ("/1?UTM_Source=x&gclid&MSCLKID=&utm_", "/1"),
    (":80?q=a+b%2f&utm_id=1=2", ":80?q=a+b%2f"),
    ("/2?utm_a=1#", "/2#"),
    ("/4?utm_a=1#b&utm_c=2", "/4#b&utm_c=2"),
    ("/5?a=1&&utm_a=1&b=2", "/5?a=1&&b=2"),
    ("/6?utm_a=1&", "/6"),
    ("/6?&utm_a=1&", "/6?&"),
    ("/Köln?q=ü &utm_ü=ß#a#b?gclid", "/Köln?q=ü #a#b?gclid"),
  )
  site = each("https://x.example", "HTTP://X.example", "hTTps://not a host")
  expect clean("{site}{written}") == "{site}{cleaned}"
}

test "an address with nothing to take off stays as it is" {
  ending = each(
    "4?id=7",
    "2?utm=1&gclid2=1&q=utm_source&xutm_a=1",
    "3?utm%5Fsource=x&q=a%26utm_b=1",
    "1?",
    "1?#",
    "1?&",
    "3#/page?utm_a=1",
    "7?next=/p?utm_a=1",
    "8&utm_a=1",
    "9?a=1;utm_a=1",
    "9?mscl\u{212a}id=1",  // Unicode lowers the Kelvin sign to k.
  )
  expect clean("https://x.example/{ending}") == "https://x.example/{ending}"
}

test "only http and https addresses are cleaned" {
  start = each(
    "javascript:open(base+q)",
    "ftp://x.example/2",
    "mailto:ann@x.example",
    "view-source:https://x.example/",
    "https:/x.example/",
    "httpx://x.example/",
    "",
  )
  expect clean("{start}?utm_a=1") == "{start}?utm_a=1"
}
