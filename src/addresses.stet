// Decides when two addresses are the same. A wrong merge loses a link, while a missed one only
// leaves a near repeat, so this ignores no more than a browser does.
import url

table default_port(scheme: Str) -> u16? {
  "http"  => 80
  "https" => 443
  "ftp"   => 21
  else    => none
}

// Removes what a browser removes before it reads an address. A NUL can't be written in HTML, so
// it's escaped, as a browser would have it.
pub fn tidy(address: Str) -> Text {
  address.trim().split_in(ascii_set("\t\r\n")).join("").replace("\0", "%00")
}

// Returns a text that's the same for all the spellings of a tidy address. Anything but a valid web
// address, such as a bookmarklet, is only the same as itself.
pub fn key(address: Str) -> Text { web_key(address) else address }

fn web_key(address: Str) -> Text? {
  repaired = try url.repair(address)
  parts = try url.parse(repaired)
  scheme = try parts.normalized_scheme()
  usual_port = try default_port(scheme)
  host = (try parts.raw_host).lower_ascii()

  // The rest comes from the address itself, since a repair escapes more than a browser does. It
  // would make the fragments #a#b and #a%23b the same, which a page can tell apart.
  after_scheme = try address.cut_text("://").1
  rest = after_scheme[after_scheme.find_in(host_ends) else after_scheme.size..]
  site = try url.Parts {
    raw_scheme: scheme[..],
    userinfo: parts.userinfo,
    raw_host: host[..],
    port: if parts.port == usual_port { none } else { parts.port },
    path: if parts.path == "" { "/" } else { "" },
  }.text()

  site + rest.percent_encode(sent_unescaped)
}

const host_ends = ascii_set("/?#")
const sent_unescaped = ascii_set_where(c => c > ' ' and c is not '"' | '<' | '>')
