# tagfolders

Turns a freely tagged bookmark collection into a folder tree, by working out which tags belong inside
others. It saves a bookmark file that a browser can import, and a report of the tags that the folders
no longer express.

Build it with `stet release -o out/tagfolders`, and then try it:

    $ out/tagfolders examples/tagged.html --out bookmarks.html --report lost-tags.csv
    cooking (4)
      bread (3)
    programming (5)
      python (3)
    Unsorted (1)
    Filed 10 links, after merging 1 repeat.
    The report lists 4 lost tags, on 5 links.

    $ head -3 lost-tags.csv
    tag,folder,address,title
    django,programming > python,https://code.example/django,Django tutorial
    rust,programming,https://code.example/ownership,Ownership

Give it one or more exports. Each is a bookmark HTML file with `TAGS`, as Firefox and most
bookmarking services write, or Pinboard's JSON. A file that holds two exports is refused, so give
them separately.

| Option | Default | Meaning |
|-|-|-|
| `-o`, `--out FILE` | required | Where to save the bookmark file |
| `-r`, `--report FILE` | required | Where to save the lost tags, as CSV in UTF-8, with a row for each tag of each link |
| `--depth N` | 3 | How many levels of folders there may be |
| `--min-links N` | 3 | The fewest links that a folder may hold, counting its subfolders |
| `--threshold PERCENT` | 80 | How many of a tag's links need a broader tag for it to be nested |
| `--ignore TAG` | | Make no folder for this tag, such as `toread`. It's still reported. Can be repeated |
| `--hints FILE` | | Correct the tree, as shown below. Can only be given once |
| `--strip-tracking` | | Take the tracking parameters off addresses, as shown below |

It exits with 1 if an export is damaged, 2 for a wrong option or hint or a file that can't be read,
and 3 if an output can't be saved. 100,000 bookmarks take a second or two, and a million take 10 to
15 seconds and nearly 2 GB.

## How it chooses

1. Repeated addresses become one link, with the earliest date and all the tags.
2. One tag is *broader* than another if it's on more links, including at least 80% of the other's.
   Each tag goes inside the narrowest tag that's broader than it, unless hints say otherwise.
3. A link can go in the folder of any of its tags, on a path that leaves out the broader tags that it
   doesn't have. It takes the deepest within the limit, and among those, the one for the rarest tag.
4. A tiny folder is dropped, and its links take their next choice. That's the parent, unless another
   of their tags has a better folder. A link with no choice left goes in `Unsorted`.

## Correcting the tree

Here `js` and `javascript` are apart, `python` has missed `programming`, and `funny` has split the
links about music:

    $ out/tagfolders examples/muddled.html -o bookmarks.html -r lost-tags.csv --min-links 2
    music (3)
      funny (2)
    programming (4)
      javascript (2)
      js (2)
    python (4)
    Filed 11 links, after merging 0 repeats.
    The report lists 1 lost tag, on 2 links.

Write the corrections in a UTF-8 file, and run it again:

    $ cat examples/hints.txt
    # My corrections
    same: JavaScript, js
    nest: programming, python
    weak: funny

    $ out/tagfolders examples/muddled.html -o bookmarks.html -r lost-tags.csv --min-links 2 \
        --hints examples/hints.txt
    music (3)
    programming (6)
      JavaScript (4)
      python (2)
    python (2)
    Filed 11 links, after merging 0 repeats.
    The report lists 1 lost tag, on 2 links.

    $ cat lost-tags.csv
    tag,folder,address,title
    funny,music,https://music.example/kazoo,Bach on a kazoo
    funny,music,https://music.example/lyrics,Misheard lyrics

Now import bookmarks.html. Two links are still in a `python` folder at the top, because they never
had `programming`, and no hint puts a link under a tag that it lacks.

| Hint | Meaning |
|-|-|
| `same: a, b, c` | These are spellings of one tag, which is shown as `a`. Other hints and `--ignore` can use any of them |
| `nest: a, b, c` | `b` is directly inside `a`, and `c` inside `b`, whatever the counts. This doesn't place `a` |
| `top: a, b` | Each is inside no other tag |
| `weak: a, b` | Each is inside nothing and holds no other tag. Its folder is a link's last choice, the rarest first |

`--depth` and `--min-links` still apply. A tag that can't have a folder is left out of paths, so
`nest: a, b, c` with `--ignore b` gives `a > c`. Tags that no hint places are inferred from most used
to least, and each passes over any broader tag that's already inside it.

A tag in a hint or `--ignore` that no link has gets a warning. A line that isn't a hint stops the
run, with its number, and nothing is saved. So does a spelling in two `same` lines, a tag with two
parents or with a parent and `top`, a circle, or a weak tag in a `nest`.

## Taking tracking off

With `--strip-tracking`, both files have `https://x.example/a?id=7#top` in place of
`https://x.example/a?utm_source=rss&id=7#top`. A query's parameter goes if its name begins with `utm_`,
or is `fbclid`, `gclid` or `msclkid`, in any case. The `?` goes too if that leaves the query empty.
The rest of the address stays as it was written, and so do titles, notes and any address that doesn't
begin with `http://` or `https://`.

Addresses that are the same once they're cleaned become one link, as other repeats do.

## Limits of reading

An export is read with all its links, addresses and tags, or else it's refused and nothing is saved.
Some exporters don't escape what they write, so the text can't always settle how to read it. Here are
the rules for that, and the other limits.

**Quotes**
- A link with a stray quote in its address or tags is refused, with its line. But if the quotes happen
  to make sound attributes, as in `HREF="a?q="x="y"`, they're read as attributes, and the address is
  cut short. Of two attributes with one name, the first counts.
- A quoted attribute is taken for the rest of a value if its name has a `/` or `?`. With no space
  before it, its name can't have any punctuation but `-`, `_`, `:` and `.`.
- If an address or tags come last in a link, a `">` in its title is taken for the link's real end, so
  it's refused. That's unless the quote is in the title's own markup or quotation, as in `the ">" sign`.

**Two exports in one file**
- A second export is told by how it starts: a doctype, `<html>` or JSON just after a list or a page
  ends, Pinboard's posts at the end of the file, or a header that leads straight to a list of links
  anywhere. So a title or a note that holds such a header is refused too. A bookmarklet that does
  isn't, and nor is a whole web page inside an export's list.
- A second list with no doctype, `<html>` or `<TITLE>` is read as more of the first export. A note
  that ends in `<DL><p>` is taken to open such a list, so the file is refused if that's never closed.
- Any other text before or after an export's lists, such as a CSV file, is passed over.

**Titles and notes**
- A title runs to the last `</A>` on the line that has the first, unless its entry ends sooner. So a
  page's second link on that line is part of the first's title.
- A note ends where its list does, or at the next entry. A link or a whole list inside it stays there.
- A link in a title or a note is read as a bookmark if it has a date or tags, follows a `<DT>`, or is
  introduced just as the bookmark before it was (by `<li>`, or by nothing), since an extra link does
  less harm than a lost one. So is a bookmark that's commented out just after a note, and a link on a
  later line of a title that already has one.
- In a web page, any `</dl>` that the note didn't open ends it. A file counts as a page if it hasn't
  the bookmark doctype, and its first `<dl>` has no `<p>` after it and is in lowercase or in `<html>`.
- In an export, such a `</dl>` is part of the note if words follow it, unless it's written as a list's
  end is. That's a `</DL><p>` that's alone on its line or before a tag, or a `</DL>` that's before a
  tag and either starts its line or follows `</dd>`. A note with one of those is cut short there, and
  if the list ends in another way, the note takes in what follows, or the export is refused.

**Damage that can pass**
- An export that's cut in a note or just after a folder can pass, if a note has an unescaped `</dl>`
  that looks like the file's own: it closes no list of the note's, is in capitals, or has a `<p>`
  after it.
- A web page that's cut short can pass, if it has a whole `<dl>` before the cut. So can a file with
  whole entries missing from its middle.
- If an export's header names no character set, an unescaped `<meta charset>` in a title or a note
  sets it for the whole file, which can garble accents in addresses and tags.

## What's proved, and what's tested

The proofs hold for any bookmarks, hints and options, once those have been read. Reading them is only
tested, so a misread export can still lose or change a link, an address or a tag, as the limits above
show. The proofs don't rule out a crash or running out of memory.

**Cleaning, with `--strip-tracking`**
- No saved http or https address has a tracking parameter in its query.
- Cleaning leaves all that comes before the query, the other parameters in their order, and the
  fragment as they were written. The `?` goes only if something was taken off and the query is then
  empty.
- An address that has no tracking, or isn't http or https, is left as it is. So is every title, note,
  date and tag.
- Cleaning comes first, so what follows is about the cleaned addresses. Without the option, no
  address is cleaned.

**Merging**
- Each distinct address is filed exactly once, and none is made up.
- A link has the earliest date of its bookmarks, all of their tags, and no others.
- Spellings that count as one tag all become the same spelling, and those that don't stay apart.

**Hints, if they're accepted**
- The spellings in a `same` line all become its first, in the bookmarks, the other hints and
  `--ignore`. Hints join no other tags.
- Whatever the order of the lines, wherever a nested tag is in a link's path, its hinted parent comes
  just before it, if the link has that parent and it can have a folder.
- A `top` or weak tag's folder is at the top, and a weak tag's has no folder inside it.

**Filing**
- Any tag that's on at least `--min-links` links and isn't ignored can have a folder, and no other
  can.
- Unless a hint places it, such a tag goes inside the least used one that's broader than it, or at the
  top if there's none. Weak tags don't count for this, and a tag that ends up inside it may be passed
  over. No tag is inside itself.
- A link's folders are all named for its own tags, follow that nesting, and are no deeper than the
  limit.
- Every folder but the unsorted one holds at least `--min-links` links, counting its subfolders.
- Of the links that could go in a folder, fewer than `--min-links` are left somewhere worse. Worse
  means unsorted, in a shallower folder, or in a weak tag's folder when this one's tag isn't weak.
- Fewer than `--min-links` unsorted links have the same most used tag, leaving ignored tags aside, so
  long as each `nest` puts a tag inside a more used one.

**The two files**
- The tree holds each link once, in the folder that it was given, and has no empty folder. The
  unsorted folder never has the name of a tag's folder beside it.
- The bookmark file is that tree in the import format, with one entry for each link, which has its
  address, date and tags. No text in it has an unescaped `<`, `>` or `"`.
- The report has one row for each tag that's missing from a link's path, made from that link's
  folder, address and title, and no other rows but the header.
- A run that succeeds has saved both files, and made them from the bookmarks of all the exports, by
  the options and hints that it was given. If reading an export or the hints, or saving a file, fails,
  it doesn't exit with 0.
- The hints that are used come from the only hints file that the options name.
- Nothing is saved to a file until it has passed a comparison with every export and the hints file.

**Only tested**
- Reading the exports, and noticing that one is damaged, is in another format, has a stray quote or
  has a second export joined to it. Generated exports in several layouts, with unescaped markup in
  their titles, notes and folder names, have to give exactly their own links. They were written from
  knowledge of the formats, and no real export has been tried.
- Deciding which addresses are the same, and which spellings are one tag without a hint. Case is
  ignored, which joins `Maße` and `Masse` as well as `Python` and `python`.
- Which title, notes and spellings a merged link keeps.
- Reading the lines of a hints file, which hints are refused and at what line, and printing the
  warnings.
- Ties between parents, which tag gives way to avoid a circle, and the choice between equally deep
  folders or between weak ones. The whole filing is compared with a slow model, with and without
  hints.
- The order of folders, links and rows, and the outline and totals that are printed.
- Turning a row into CSV, and that an importer understands the format. Both files are read back on
  generated input, but the bookmark file hasn't been tried in a real browser.
- Reading the command line, which includes refusing a second `--hints`. The comparison that tells
  whether two names are one file, and refusing one file as both `--out` and `--report`.
- Writing each file to the disk, whole or not at all.

test/rules.py, which needs Python 3, checks the rules again with Python's own readers, on the files
that the built program saves for 100,000 bookmarks, with and without hints. It also adds tracking to
those bookmarks, and checks that `--strip-tracking` gives the same two files as before.
