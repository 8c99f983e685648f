# Notes

## Open questions about the spec
- **When are two addresses the same?** Only when a browser would open the same thing: the case of
  the scheme and host, a default port and the slash after a bare host don't count. `http` and
  `https`, `www.`, a final slash, queries and fragments all do, since a wrong merge loses a link.
  Some that a browser takes for one are still kept apart, and could be merged: a host and its `xn--`
  form, `/x/../y` and `/y`, and `\` and `/`.
- **Do a tiny folder's links always go to its parent?** No. One goes to the folder of another of its
  tags, if that's deeper than the parent, or as deep and for a rarer tag. They could always move up.
- **Where does a link go if it has `python` but not `programming`, which `python` belongs in?** It
  can't go in `programming/python`, so it goes in a `python` folder at the top, if enough links are
  like it. One tag can therefore name several folders.
- **Are `Python` and `python` one tag?** Yes. "A tag it really had" ignores case.
- **Do the folders in an export count as tags?** No, and they aren't kept.
- **Is a link inside a title or a note a bookmark, if the exporter didn't escape it?** No, it stays
  in the text. But one that has a date or tags, follows a `<DT>`, or is introduced just as the
  bookmark before it was (by `<li>`, or by nothing) can't be told from a bookmark, so it's read as
  one. An extra link does less harm than a lost one. For the same reason, so is a bookmark that's
  commented out just after a note, and a link on a later line of a title that already has one.
- **Should an export be refused if it only might be cut short?** It isn't. One that's cut in a note
  or just after a folder can pass, if a note has an unescaped `</dl>` that looks like the file's own:
  it closes no list of the note's, is in capitals, or has a `<p>` after it.
- **Is an ordinary web page an export?** It's read as one, with each link as a bookmark, since
  Pocket's export is just a page. Asking for a date or tags would refuse most others.
- **Should the report begin with a byte-order mark?** It doesn't. Excel needs one to show accents,
  but some scripts would read it as part of the first heading.

## Rules that must always hold
1. Each distinct address appears exactly once. None is lost, and none is made up.
2. A link keeps the earliest date on which I saved it.
3. A link only sits under folders named for tags that it really had, or in the unsorted folder.
4. Every tag that's missing from a link's folder path is reported, and no other is.
5. No folder is deeper than I allowed, and none but the unsorted folder is tiny.
6. My export is never overwritten.

## Other rules that a user would notice
- Of two tags that are on equally many links, neither goes inside the other.
- A tie between parents goes to the one that shares more links. Any tie that's left, between parents
  or homes, goes to the first in byte order, so the order of the input doesn't change the tree.
- A tag is shown in its most used spelling. Accents count, and runs of spaces don't.
- Each `--ignore` names one tag, so `--ignore a,b` matches nothing, and gives no warning.
- A space, `"`, `<`, `>` or a non-ASCII character after an address's host is the same as its percent
  escape. Anything but an http, https or ftp address with a valid host is only the same as its exact
  text.
- A merged link has the first spelling of its address in the input, the first title that isn't
  empty, and all of its distinct notes.
- In an HTML export, markup in a title or a note is kept as text, except for `b`, `strong`, `i`, `em`,
  `p` and `br` tags, and any of the format's own tags or comments at the very end of a note. `p` and
  `br` break the line. A title runs to the last `</A>` on the line that has the first.
- In an HTML export, only a reference with its semicolon is decoded, so `?a&reg_id=5` stays as it is.
- Icons, keywords, and flags such as private and unread aren't kept. Tags stay in the `TAGS`
  attribute, so the output can be converted again.
- A date that's missing, zero or negative is unknown, and never counts as the earliest. A link with
  no known date is written without one. One that's too large to be in seconds is read as
  milliseconds or microseconds.
- A file is only read as HTML if it has the bookmark format's doctype, or begins as a page, a list or
  a link does.
- An export is refused whole, and nothing is saved, if it's cut short, isn't in UTF-8 or a character
  set that it names, or has a link with no address, an unreadable date, or a stray quote in its
  address or tags. So is JSON with a post that has no `time` or `tags`.
- Folders come before links, in order of name, with the unsorted folder last. Links are oldest
  first, with the undated ones last.
- The unsorted folder is left out if it's empty, and is called `Unsorted 2` if a tag's folder at the
  top has its name.
- In the report, a `'` goes before what a spreadsheet could run as a formula, at the start of a cell
  or after a comma or semicolon in it. An address is always exact if it has an ASCII letter or digit
  at its start and after each semicolon.
- Each output is replaced whole or not at all, the report first. If the second save fails, the new
  report is left beside the old bookmark file.
- The outline and the totals go to standard error.
