# tagfolders

tagfolders is for moving years of tagged bookmarks to a browser that only has folders. It works out
which tags belong inside others from how you used them together, merges repeated addresses, and gives
each link one folder. It saves a bookmark file that a browser can import, and a report of the tags
that the folders no longer express.

## From an export to an imported tree

**1. Export your bookmarks.** You need a bookmark HTML file with `TAGS`, as Firefox and most
bookmarking services write, or Pinboard's JSON. The steps below use examples/tagged.html.

**2. Build the program.** Run `stet release -o out/tagfolders` in this folder.

**3. Convert the export.** If you have several, name them all, each as a file of its own. The program
prints the tree, with the number of links in each folder.

    $ out/tagfolders examples/tagged.html --out bookmarks.html --report lost-tags.csv
    cooking (4)
      bread (3)
    programming (5)
      python (3)
    Unsorted (1)
    Filed 10 links, after merging 1 repeat.
    The report lists 4 lost tags, on 5 links.

**4. Check the result.** The links and the repeats should add up to the number of bookmarks that you
exported, which is 11 here. If they don't, see [Limits of reading](#limits-of-reading). The report has
a row for each tag that's missing from a link's folder path.

    $ head -3 lost-tags.csv
    tag,folder,address,title
    django,programming > python,https://code.example/django,Django tutorial
    rust,programming,https://code.example/ownership,Ownership

If you don't like the tree, change the [options](#options) or [correct it](#correcting-the-tree), and
run the command again. Your exports are never changed.

**5. Import bookmarks.html.** Open your browser's bookmark manager, and choose to import bookmarks
from an HTML file.

Each link keeps its address, title, notes, date and tags, so bookmarks.html can be converted again.
The export's own folders aren't kept, and don't count as tags. Nor are icons, keywords, or flags such
as private and unread kept.

## Options

| Option | Default | Meaning |
|-|-|-|
| `-o`, `--out FILE` | required | Save the bookmark file here. |
| `-r`, `--report FILE` | required | Save the lost tags here, as CSV in UTF-8. |
| `--depth N` | 3 | Make at most this many levels of folders. |
| `--min-links N` | 3 | Make no folder with fewer links than this, counting its subfolders. |
| `--threshold PERCENT` | 80 | Nest a tag if this share of its links have a broader one. |
| `--ignore TAG` | | Make no folder for this tag, such as `toread`. It's still reported. |
| `--hints FILE` | | Correct the tree, as shown below. |
| `--strip-tracking` | | Take the tracking parameters off addresses, as shown below. |

You can repeat `--ignore`, but a second `--hints` is refused. If you repeat any other option, its last
value counts.

The program exits with 1 if an export is cut short or otherwise damaged, 2 for a wrong option or hint
or a file that can't be read, and 3 if an output can't be saved. 100,000 bookmarks take a second or
two, and a million take 10 to 15 seconds and nearly 2 GB.

## How it chooses

1. Repeated addresses become one link, with the earliest date and all the tags.
2. One tag is *broader* than another if it's on more links, including at least 80% of the other's.
   Each tag goes inside the narrowest tag that's broader than it, unless hints say otherwise.
3. A link can go in the folder of any of its tags, on a path that leaves out the broader tags that it
   doesn't have. It takes the deepest within the limit, and among those, the one for the rarest tag.
4. A tiny folder is dropped, and its links take their next choice. That's the parent, unless another
   of their tags has a better folder. A link with no choice left goes in `Unsorted`.

## Correcting the tree

Here `js` and `javascript` are apart, `python` has missed `programming`, and `funny` has split the
links about music:

    $ out/tagfolders examples/muddled.html -o bookmarks.html -r lost-tags.csv --min-links 2
    music (3)
      funny (2)
    programming (4)
      javascript (2)
      js (2)
    python (4)
    Filed 11 links, after merging 0 repeats.
    The report lists 1 lost tag, on 2 links.

Write the corrections in a UTF-8 file, and run it again:

    $ cat examples/hints.txt
    # My corrections
    same: JavaScript, js
    nest: programming, python
    weak: funny

    $ out/tagfolders examples/muddled.html -o bookmarks.html -r lost-tags.csv --min-links 2 \
        --hints examples/hints.txt
    music (3)
    programming (6)
      JavaScript (4)
      python (2)
    python (2)
    Filed 11 links, after merging 0 repeats.
    The report lists 1 lost tag, on 2 links.

    $ cat lost-tags.csv
    tag,folder,address,title
    funny,music,https://music.example/kazoo,Bach on a kazoo
    funny,music,https://music.example/lyrics,Misheard lyrics

Now import bookmarks.html. Two links are still in a `python` folder at the top, because they never
had `programming`, and no hint puts a link under a tag that it lacks.

| Hint | Meaning |
|-|-|
| `same: a, b, c` | These are spellings of one tag, which is shown as `a`. Other hints and `--ignore` can use any of them |
| `nest: a, b, c` | `b` is directly inside `a`, and `c` inside `b`, whatever the counts. This doesn't place `a` |
| `top: a, b` | Each is inside no other tag |
| `weak: a, b` | Each is inside nothing and holds no other tag. Its folder is a link's last choice, the rarest first |

`--depth` and `--min-links` still apply. A tag that can't have a folder is left out of paths, so
`nest: a, b, c` with `--ignore b` gives `a > c`. Tags that no hint places are inferred from most used
to least, and each passes over any broader tag that's already inside it.

A tag in a hint or `--ignore` that no link has gets a warning. A line that isn't a hint stops the
run, with its number, and nothing is saved. So does a spelling in two `same` lines, a tag with two
parents or with a parent and `top`, a circle, or a weak tag in a `nest`.

## Taking tracking off

With `--strip-tracking`, both files have `https://x.example/a?id=7#top` in place of
`https://x.example/a?utm_source=rss&id=7#top`. A query's parameter goes if its name begins with `utm_`,
or is `fbclid`, `gclid` or `msclkid`, in any case. The `?` goes too if that leaves the query empty.
The rest of the address stays as it was written, and so do titles, notes and any address that doesn't
begin with `http://` or `https://`.

Addresses that are the same once they're cleaned become one link, as other repeats do.

## Limits of reading

The program aims to read an export with all its links, addresses and tags, or else to refuse it and
save nothing. But some exporters don't escape what they write (they leave `<` and `"` as they are, in
place of `&lt;` and `&quot;`), so the text can't always settle how to read it. Pinboard's JSON has no
such doubts, so use that if you can.

### A link can be lost or changed without a warning

Keep your export, and compare the totals with the number of bookmarks that you expect. That shows a
lost link, but not a changed address.

**Some damaged files pass as whole.** The links that are missing from them go unnoticed. If the totals
are too low, export your bookmarks again. These can pass:
- A web page is cut short, but has a whole `<dl>` list before the cut.
- Whole entries are missing from the middle of a file.
- An export is cut in a note or just after a folder, and a note has an unescaped `</dl>` that looks
  like the file's own. It does if it closes no list of the note's, is in capitals, or has a `<p>` after
  it.

**A `<meta charset>` in a title or a note can garble accents.** If it's unescaped, and the export's
header names no character set, it sets one for the whole file. Then `café` can become `cafÃ©` in every
address and tag. To prevent that, name the file's real character set at its top, as in
`<META CHARSET="UTF-8">`.

**A page's relative addresses are saved as they're written.** They won't open from a browser's
bookmarks, and two sites' `about.html` become one link. Write such addresses out in full first.

**A stray quote can cut an address short.** Most are refused, but in `HREF="a?q="x="y"` the quotes
happen to make sound attributes, so the address is read as `a?q=`. Of two attributes with one name,
the first counts. Write each quote inside an address or a tag as `&quot;`.

**A page's second link on a line can become part of the first's title.** A title runs to the last
`</A>` on the line that has the first one, unless its entry ends sooner. Put each link on a line of its
own.

**Text before or after an export's lists is passed over,** unless it's recognized as a second export.
So the links of a CSV file that was joined to an export are lost. Keep each export in its own file.

**A note can end in the wrong place.** A note ends where its list does, or at the next entry, and a
link or a whole list inside it stays in it. So a note that ends too late can take in links, and one
that ends too soon loses words. To prevent both, write each `<` in a note as `&lt;`, and end each list
with `</DL><p>` on a line of its own. A `</dl>` that the note didn't open is read in these ways:
- In a web page, it always ends the note. A file counts as a page if it lacks the bookmark doctype, and
  its first `<dl>` has no `<p>` after it and is either in lowercase or inside `<html>`.
- In an export, it's part of the note if words follow it, unless it's written as a list's end is. That
  means a `</DL><p>` that's alone on its line or comes before a tag, or a `</DL>` that comes before a
  tag and either starts its line or follows `</dd>`. A note that has one of those is cut short there.
- If an export's list really ends in some other way, the note takes in what follows, or the export is
  refused.

### An extra link can appear

An extra link does less harm than a lost one, and you can delete it after the import. A link inside a
title or a note is read as a bookmark in these cases:
- It has a date or tags, or follows a `<DT>`.
- It's introduced just as the bookmark before it was, by `<li>` or by nothing.
- It's a bookmark that's commented out just after a note.
- It's on a later line of a title that already has a link.

### A sound export can be refused

Nothing is saved then, so you can mend the file and run the command again.

**A link seems to have a stray quote in its address or tags.** The message gives its line, where you
can write the quote as `&quot;` or remove the attribute. Besides real stray quotes, these are refused:
- A quoted attribute has a `/` or `?` in its name, so it's taken for the rest of a value. If there's no
  space before it, its name can't have any punctuation but `-`, `_`, `:` and `.`.
- The address or the tags come last in a link, and its title has a `">`, which is taken for the link's
  real end. A quote in the title's own markup or quotation is fine, as in `the ">" sign`.

**A file seems to hold a second export.** If it does, give the two as separate files. There are three
signs of one:
1. A doctype, `<html>` or JSON starts just after a list, a page or some JSON ends.
2. The file ends with Pinboard's posts.
3. A header that isn't the file's own leads straight to a list of links.

So a title or a note that holds such a header is refused too, until you escape it. A bookmarklet may
hold one, and an export's list may hold a whole web page. A second list with no doctype, `<html>` or
`<TITLE>` is read as more of the first export.

**A note ends in `<DL><p>`.** That's taken to open such a second list, so the file is refused as cut
short if the list is never closed. Escape the note's `<`.

**A file is given as `<(cmd)`.** That's refused with "access is denied". A pipe to `/dev/stdin` works,
as in `cmd | out/tagfolders /dev/stdin -o bookmarks.html -r lost-tags.csv`.

## What's proved, and what's tested

A proof covers every input, while a test only covers those that it tries. `stet prove` checks the
proofs, and `stet test --scripts` runs the tests.

### Proved

The proofs hold for any bookmarks, hints and options, once those have been read. Reading them is only
tested, so a misread export can still lose or change a link, an address or a tag, as the limits above
show. The proofs don't rule out a crash or running out of memory.

**Cleaning, with `--strip-tracking`**
- No saved http or https address has a tracking parameter in its query.
- Cleaning leaves all that comes before the query, the other parameters in their order, and the
  fragment as they were written. The `?` goes only if something was taken off and the query is then
  empty.
- An address that has no tracking, or isn't http or https, is left as it is. So is every title, note,
  date and tag.
- Cleaning comes first, so what follows is about the cleaned addresses. Without the option, no
  address is cleaned.

**Merging**
- Each distinct address is filed exactly once, and none is made up.
- A link has the earliest date of its bookmarks, all of their tags, and no others.
- Spellings that count as one tag all become the same spelling, and those that don't stay apart.

**Hints, if they're accepted**
- The spellings in a `same` line all become its first, in the bookmarks, the other hints and
  `--ignore`. Hints join no other tags.
- Whatever the order of the lines, wherever a nested tag is in a link's path, its hinted parent comes
  just before it, if the link has that parent and it can have a folder.
- A `top` or weak tag's folder is at the top, and a weak tag's has no folder inside it.

**Filing**
- Any tag that's on at least `--min-links` links and isn't ignored can have a folder, and no other
  can.
- No tag that `--ignore` names gets a folder, in any spelling that counts as that tag.
- Unless a hint places it, a tag that can have a folder goes inside the least used one that's broader
  than it, or at the top if there's none. Weak tags don't count for this, and a tag that ends up inside
  it may be passed over. No tag is inside itself.
- A link's folders are all named for its own tags, follow that nesting, and are no deeper than the
  limit.
- Every folder but the unsorted one holds at least `--min-links` links, counting its subfolders.
- Of the links that could go in a folder, fewer than `--min-links` are left somewhere worse. Worse
  means unsorted, in a shallower folder, or in a weak tag's folder when this one's tag isn't weak.
- Fewer than `--min-links` unsorted links have the same most used tag, leaving ignored tags aside, so
  long as each `nest` puts a tag inside a more used one.

**The two files**
- The tree holds each link once, in the folder that it was given, and has no empty folder. The
  unsorted folder never has the name of a tag's folder beside it.
- The bookmark file is that tree in the import format, with one entry for each link, which has its
  address, date and tags. No text in it has an unescaped `<`, `>` or `"`.
- The report has one row for each tag that's missing from a link's path, made from that link's
  folder, address and title, and no other rows but the header.
- A run that succeeds has saved both files, and made them from the bookmarks of all the exports, by
  the options and hints that it was given. If reading an export or the hints, or saving a file, fails,
  it doesn't exit with 0.
- The hints that are used come from the only hints file that the options name.
- Nothing is saved to a file until it has passed a comparison with every export and the hints file.

### Only tested

- Reading the exports is only tested, and so is noticing that one is damaged, is in another format,
  has a stray quote or has a second export joined to it. Generated exports in several layouts, with
  unescaped markup in their titles, notes and folder names, have to give exactly their own links. They
  were written from knowledge of the formats, and no real export has been tried.
- Tests check which addresses are the same, and which spellings are one tag without a hint. Case is
  ignored, which joins `Maße` and `Masse` as well as `Python` and `python`.
- Tests check which title, notes and spellings a merged link keeps.
- Tests check how the lines of a hints file are read, which hints are refused and at what line, and
  that the warnings are printed.
- The whole filing is compared with a slow model, with and without hints. That covers ties between
  parents, which tag gives way to avoid a circle, and the choice between equally deep folders or
  between weak ones.
- Tests check the order of folders, links and rows, and the outline and totals that are printed.
- Both files are read back on generated input, to check that a row becomes sound CSV and that an
  importer understands the format. The bookmark file hasn't been tried in a real browser.
- Tests check how the command line is read, which includes refusing a second `--hints`. They also
  check the comparison that tells whether two names are one file, and that one file is refused as both
  `--out` and `--report`.
- Tests check that each file is written to the disk whole or not at all.

test/rules.py, which needs Python 3, checks the rules again with Python's own readers, on the files
that the built program saves for 100,000 bookmarks, with and without hints. It also adds tracking to
those bookmarks, and checks that `--strip-tracking` gives the same two files as before.
