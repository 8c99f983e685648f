# Notes

## Open questions about the spec
None.

## Rules that must always hold
1. Each distinct address appears exactly once, in a spelling that I saved. None is lost, and none is
   made up. With `--strip-tracking`, that's each distinct cleaned address.
2. A link keeps the earliest date on which I saved it.
3. Whatever the hints, a link only sits under folders named for tags that it really had, in some
   spelling, or in the unsorted folder.
4. Every tag that's missing from a link's folder path is reported once, and no other is.
5. No folder is deeper than I allowed, and none but the unsorted folder is tiny.
6. My exports are never overwritten, and no hints file that I name is passed over or overwritten.
7. My hints are obeyed, whatever the order of their lines. Wherever a nested tag is in a link's path,
   its hinted parent comes just before it, if the link has that parent and it can have a folder. A
   `top` or weak tag's folder is always at the top.
8. With `--strip-tracking`, no saved http or https address has a tracking parameter in its query.
9. Cleaning an address changes nothing else in it. Its site, path, other parameters and fragment stay
   as they were written.
10. Within the limits that README.md gives, an export is either read with all its links, addresses and
    tags, or refused with nothing saved.

## Other rules that a user would notice

**Reading an export**
- A file is only read as HTML if it has the bookmark format's doctype, or begins as a page, a list or
  a link does. So an ordinary web page is read as an export, with each link as a bookmark.
- An export is refused if it isn't in UTF-8 or a character set that it names, or has a link with no
  address or with an unreadable date. So is JSON with a post that has no `time` or `tags`.
- In an HTML export, markup in a title or a note is kept as text, except for `b`, `strong`, `i`, `em`,
  `p` and `br` tags, and any of the format's own tags or comments at the very end of a note. `p` and
  `br` break the line.
- In an HTML export, only a reference with its semicolon is decoded, so `?a&reg_id=5` stays as it is.
- A date that's missing, zero or negative is unknown, and never counts as the earliest. A link with
  no known date is written without one. One that's too large to be in seconds is read as
  milliseconds or microseconds.

**Merging**
- Two addresses are the same only when a browser would open the same thing, since a wrong merge loses
  a link. Anything but an http, https or ftp address with a valid host is only the same as its exact
  text.
  - These don't count: the case of the scheme and host, a default port, the slash after a bare host,
    and a space that cleaning leaves at the end, as in `?q=a &utm_id=1`, though that space is saved.
  - After the host, a space, `"`, `<`, `>` or a non-ASCII character is the same as its percent escape,
    and the case of an escape's hex digits doesn't count. So `%2f` is `%2F`, though not `/`.
  - These do count: `http` and `https`, `www.`, a final slash, queries and fragments. A host and its
    `xn--` form, `/x/../y` and `/y`, and `\` and `/` are kept apart too.
- A merged link has the first spelling of its address in the input, the first title that isn't
  empty, and all of its distinct notes.
- In a tag, accents count, and runs of spaces don't. A tag is shown in the spelling that's most used
  on links, unless a `same` hint names it.

**Filing, hints and `--ignore`**
- A tie between parents goes to the one that shares more links. Any tie that's left, between parents
  or homes, goes to the first in byte order, so the order of the input doesn't change the tree.
- Each `--ignore` names one tag, so `--ignore a,b` matches nothing, and gets a warning. So does an
  empty one.
- A hint's word ends at the first colon, and `#` only starts a comment at the start of a line, so a
  tag can hold either. It can't hold a comma. A line can end in LF, CR LF or CR.
- A `same` line may have just one tag, which sets its spelling, and may repeat a spelling of its own.
  If no link has any of its spellings, they get one warning between them, which names the first.
- A tag may be both `top` and weak.
- A tag that's nested in one that can't have a folder is still placed by that hint, so no other parent
  is inferred for it.
- Only one mistake in a hints file is reported. If hints clash over where a tag goes, it names the
  first `nest` line that can't be obeyed. A damaged export is reported before such a clash.

**The outputs**
- Folders come before links, in order of name, with the unsorted folder last. Links are oldest
  first, with the undated ones last.
- The unsorted folder is left out if it's empty, and is called `Unsorted 2` if a tag's folder at the
  top has its name.
- In the report, a `'` goes before what a spreadsheet could run as a formula, at the start of a cell
  or after a comma or semicolon in it. An address is always exact if it has an ASCII letter or digit
  at its start and after each semicolon.
- The report has no byte-order mark, so Excel has to be told that it's UTF-8 to show accents.
- The report is saved first. If the second save fails, the new report is left beside the old bookmark
  file.
- The outline and the totals go to standard error, after any warnings.
