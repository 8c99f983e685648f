// Decides when two addresses are the same. A wrong merge loses a link, while a missed one only
// leaves a near repeat, so this ignores no more than a browser does.
import unicode
import url

table default_port(scheme: Str) -> u16? {
  "http"  => 80
  "https" => 443
  "ftp"   => 21
  else    => none
}

// Removes what a browser removes before it reads an address. A NUL can't be written in HTML, so
// it's escaped, as a browser would have it.
pub fn tidy(address: Str) -> Text {
  address.trim().split_in(ascii_set("\t\r\n")).join("").replace("\0", "%00")
}

// Returns a text that's the same for all the spellings of a tidy address. Anything but a valid web
// address, such as a bookmarklet, is only the same as itself.
pub fn key(address: Str) -> Text { web_key(address) else address }

fn web_key(address: Str) -> Text? {
  // Only the site is parsed, since a browser accepts more in the rest than url.parse does.
  start = "://".size + try address.find_bytes("://")
  end = address[start..].find_in(host_ends).map(size => start + size) else address.size
  (site, rest) = (try site_key(address[..end]), address[end..])
  slash = if rest.starts_with("/") { "" } else { "/" }
  "{site}{slash}{capitalize_escapes(rest.percent_encode(sent_unescaped))}"
}

// Writes the hex digits of each percent escape in capitals, so that %2f is the same as %2F.
fn capitalize_escapes(text: Str) -> Text {
  var written = "", rest = text
  while rest.cut('%') is (before, some(after)) {
    size = if after.slice(0, 2)?.parse_digits(16) is none { 0 } else { 2 }
    written.add("{before}%{after[..size].upper_ascii()}")
    rest = after[size..]
  }

  written + rest
}

// A site is the part of an address before its path, as in https://ann@a.example:443.
fn site_key(site: Str) -> Text? {
  // url.parse only accepts ASCII, so it's given a copy with an x in place of each other byte.
  in_ascii = try site.bytes.map(byte => if byte < 128 { byte } else { u8('x') }).into_text()
  parts = try url.parse(in_ascii)
  scheme = try parts.normalized_scheme()
  usual_port = try default_port(scheme)

  authority = try site.cut_text("://").1
  host_start = authority.find_last('@').map(at => at + 1) else 0
  host = authority[host_start..host_start + (try parts.raw_host).size]
  port = if parts.port is some(number) and number != usual_port { ":{number}" } else { "" }
  "{scheme}://{authority[..host_start]}{lowercase(host)}{port}"
}

// A browser lowers each letter of a host by itself, so a final Σ doesn't become ς.
fn lowercase(host: Str) -> Text {
  if host.is_ascii() { return host.lower_ascii() }
  host.char_list().map(letter => unicode.lower("{letter}")).join("")
}

const host_ends = ascii_set("/?#")
const sent_unescaped = ascii_set_where(c => c > ' ' and c is not '"' | '<' | '>')
