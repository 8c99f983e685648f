// Notices a quote that an exporter didn't escape in a link's address or tags.
//
// Such a quote ends its value early, and a tokenizer takes the rest for more attributes without
// complaint. So this looks at the <A> tag as it was written.
import ./html_layout

// `quote` is empty if the value has none.
type Attribute { name: Str, value: Str, quote: Str, follows_space: Bool }

// `tag` is a whole <A> tag, and `title` is the text that seems to be its title.
pub fn has_stray(tag: Str, title: Str) -> Bool {
  var rest = tag["<A".size..], attributes = List<Attribute>()
  while next_attribute(edit rest) is some(attribute) {
    if not attribute.is_sound(attributes) { return true }
    attributes.push(attribute)
  }

  // If a > follows the quote, the tag ends early too, and the rest of it turns up in the title.
  last = attributes.last_where(attribute => attribute.quote != "") else return false
  has_details = attributes.any(attribute => attribute.is_one_of(html_layout.detail_names))
  (last.is_one_of(["href", "tags"]) and has_tag_end(title, last.quote))
    or (not has_details and has_detail_attribute(title))
}

// Reads the attribute that `rest` starts with, and moves `rest` past it.
fn next_attribute(edit rest: Str) -> Attribute? {
  text = rest.trim_start()
  follows_space = text.size < rest.size
  if text is "" | ">" { return none }

  name = text.cut_in(name_ends).0
  rest = text[name.size..]
  written = rest.trim_start().strip_prefix("=")?.trim_start()
    else return Attribute { name, value: "", quote: "", follows_space }

  quote = if quotes.has(written.first_bytes(1)) { written[..1] } else { "" }
  value = if quote == "" { written.cut_in(value_ends).0 } else { written[1..].cut_text(quote).0 }
  rest = written[quote.size + value.size..].trim_prefix(quote)
  Attribute { name, value, quote, follows_space }
}

const quotes: List<Text> = ["\"", "'"]
const name_ends = ascii_set(" \t\r\n\u{c}=>")
const value_ends = ascii_set(" \t\r\n\u{c}>")

fn Attribute.is_one_of(self, names: [Text]) -> Bool {
  names.any(name => @name.equals_no_case_ascii(name))
}

// Whether this is an attribute, and not the rest of one of those that are `earlier`.
fn Attribute.is_sound(self, earlier: [Attribute]) -> Bool {
  if @name.find_in(never_in_names) is not none { return false }
  if @quote == "" {
    // A tag that was cut just before its quote takes in the one that follows it.
    if @value.starts_with("<") { return false }
    return not quotes.any(
      quote => @value.contains(quote) and earlier.any(each => each.quote == quote)
    )
  }

  // A web page can have names such as (click), but only a plain one is trusted just after a quote.
  @name != "" and @name.find_in(if @follows_space { address_marks } else { not_plain }) is none
}

const never_in_names = ascii_set("\"'<&")
const address_marks = ascii_set("/?")

const not_plain =
  ascii_set_where(c => not (c.is_letter() or c.is_digit() or c is '-' | '_' | ':' | '.'))

// Whether `title` has a quote and a > that aren't part of its own markup or of a quotation.
fn has_tag_end(title: Str, quote: Str) -> Bool {
  are_paired = title.count(quote) % 2 == 0
  var rest = title, quotes_before = 0
  while rest.cut_text("{quote}>") is (text, some(after)) {
    quotes_before += text.count(quote)
    ends_own_tag = text.cut_last('<').1 is some(tag) and tag.count(quote) % 2 == 1
    is_quoted = are_paired and (quotes_before % 2 == 0 or text.contains(" {quote}"))
    if not ends_own_tag and not is_quoted { return true }

    quotes_before += 1
    rest = after
  }

  false
}

fn has_detail_attribute(title: Str) -> Bool {
  text = title.lower_ascii().replace("'", "\"")
  html_layout.detail_names.any(name => text.contains("\" {name}=\""))
}
