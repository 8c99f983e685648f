# Reviews

## 2027-01-07, at 8862349

### What I tried
- 3,000 random collections with hints, options and `--strip-tracking`, each also shuffled, against a
  separate check of the addresses, dates, tags, folder limits and report. Nothing differed.
- Odd addresses, queries, tags, dates, character sets, hints files and Pinboard posts. Unescaped
  markup and quotes, exports joined into one file, and a nested export cut at every byte.
- Outputs that are links, pipes, missing folders or the input itself, and converting the output again.
- 100,000 bookmarks with thousands of hints or `--ignore`s, 200 tags on each link, and huge titles,
  notes and queries. The slowest took 18 s.

### Bugs, worst first
All three are in HTML exports, and exit with 0 and no warning. Each was run as
`tmp/main in.html -o out.html -r lost.csv`. Each export has the lines shown between this start and end:

    <!DOCTYPE NETSCAPE-Bookmark-file-1>
    <DL><p>
    ...
    </DL><p>

**1. Some stray quotes cut an address or its tags short, and can lose a link.**

    <DT><A HREF="https://s.example/?q="E=mc2"" ADD_DATE="5" TAGS="t">One</A>
    <DT><A HREF="https://s.example/?q="F=ma"" ADD_DATE="6" TAGS="t">Two</A>

- Right: exit 1 with nothing saved, as for `?q="mc2"`. NOTES.md says that an export with a stray quote
  in an address or tags is refused, and its rule 1 that no address is lost or made up.
- Got: "Filed 1 link, after merging 1 repeat". `One` is saved as `https://s.example/?q=`, and `Two`
  is gone.
- Likewise, `HREF="javascript:location.href="https://a.example/save?url="+location.href"` is saved as
  `javascript:location.href=`, and two such bookmarklets become one.
- `TAGS="physics,"e=mc2",relativity"` keeps only `physics`, and `TAGS="html,">,xss"` only `html`. The
  other tags aren't in the report, though SPEC.md says that every missing tag is.

**2. A `<meta charset>` in one title or note garbles the other links.** This file is in UTF-8:

    <DT><A HREF="https://a.example/café" TAGS="café">Café</A>
    <DT><A HREF="https://b.example/">Is <meta charset="iso-8859-1"> needed?</A>

- Right: the first link is unchanged. NOTES.md says that markup in a title or a note is kept as text.
- Got: the address `https://a.example/cafÃ©`, which is another page, with the tag `cafÃ©` and the
  title `CafÃ©`. It doesn't happen if the export's header names its own character set.

**3. Two exports in one file, as from `cat a.html b.html > in.html`, spoil a note and can hide a cut.**
a.html has the first two lines here, and b.html has the third:

    <DT><A HREF="https://a.example/">A</A>
    <DD>my note
    <DT><A HREF="https://b.example/">B</A>

- Right: A's note is `my note`, as when the files are given separately, or else the file is refused.
- Got: the note goes on with `</DL>`, `<!DOCTYPE NETSCAPE-Bookmark-file-1>` and `<DL>`.
- If a.html is cut after `my no`, it's refused by itself. Joined to b.html it passes, so whatever came
  after the cut is lost without a word. NOTES.md says that an export that's cut short is refused.

### For the owner to decide
These could hurt a user, but look deliberate, or could fairly be wanted. I saw each of them.
- An export's folders, keywords and private and unread flags are dropped with no warning. So a browser
  export with folders and no tags all goes in `Unsorted`, and the report is empty.
- An export that's cut just after a note ending in an unescaped `</dl>` passes as whole.
- An unescaped `<DT><A HREF=…>` in a note becomes a bookmark, and the note's words after it are lost.
  The unescaped title `The <b> and <i> elements` becomes `The and elements`.
- In an ordinary page, `<li><a href=…>A</a> and <a href=…>B</a>` gives one bookmark, with B's address
  in its title. NOTES.md's rule for titles allows that, but it also says that each link is a bookmark.
- `Maße` and `Masse`, which are different words, become one tag, and no hint can part them. Turkish
  `IŞIK` and `ışık` stay two.
- A page is kept twice if it's saved as `/é` and `/%c3%a9` (`/%C3%A9` does merge), as `?q='` and
  `?q=%27`, as `/x/../y` and `/y`, or under a host and its `xn--` form.
- With `--strip-tracking`, `/d ?utm_a` merges with `/d`, though it was the page `/d%20`. And
  `?gclid &utm_a` becomes `?gclid ` with a space at the end, which a browser would drop.
- A `nest` in rarer tags can leave a common tag with no folder. With `nest: a, b, c` and links tagged
  `c,a`, `c,a`, `c,b`, `c,b`, `c`, `c`, `a` and `b`, all six lose `c`. That is reported.
- A hints file whose lines end in a bare CR is read as one line. If it starts with a comment, all its
  hints are passed over with no warning.
- If the bookmark file can't be saved, the old report has already been replaced. It exits with 3.

## 2027-01-07, second review, at de8631b

The code hasn't changed since the review above, so its bugs are still open. They aren't repeated here.

### What I tried
- Exports written by hand in the layouts of Firefox, Safari and Pocket, ordinary web pages, comments,
  separators, UTF-16 and Shift JIS, two formats in one file, and damage in the middle of a file.
- Repeated and mistyped options, redirected and closed streams, a full disk, file modes, file names
  that aren't UTF-8, and a kill during a save. No save left half a file.
- Formulas in the report, odd Pinboard fields, and 23 pairs of near addresses. No pair was wrongly merged.
- 100,000 links on one line, in as many folders, among comments or all with one address, and 117 MB of
  icons. The slowest took 8 s. A million Pinboard posts took 18 s and 2.2 GB.

### Bugs, worst first
Each was run as `tmp/main in.html -o out.html -r lost.csv`. The first three lose links, and exit with 0
and no warning.

**1. A Pinboard export that follows an HTML one in the same file is dropped whole.** After
`cat examples/tagged.html p.json > in.html`, where p.json is:

    [{"href":"https://p.example/","description":"P","time":"2020-01-01T00:00:00Z","tags":"t"}]

- Right: 11 links, as when the files are given separately, or else exit 1, as when they're joined in
  the other order. NOTES.md's rule 1 says that no address is lost.
- Got: "Filed 10 links". The post and its tag are in neither file. Bug 3 above only spoils a note if
  both exports are whole, but this loses all of the second.

**2. In a web page, a description takes in the links that come after its list has closed.**

    <html><body>
    <dl><dt><a href="https://a.example/">A</a></dt><dd>About A</dd></dl>
    <ul><li><a href="https://b.example/">B</a></li></ul>
    <dl><dt><a href="https://c.example/">C</a></dt></dl>
    </body></html>

- Right: three links, as without the `<dd>`, and A's note is `About A`. NOTES.md says that each link of
  a page is a bookmark, and B is in no title or note.
- Got: "Filed 2 links". B isn't a bookmark, and A's note goes on with `</dd></dl>`, the whole `<ul>`
  and `<dl>`. A heading between two `<dl>` lists ends up in the note in the same way.

**3. A web page that's cut short passes, if it has a whole `<dl>` before the cut.** This is all of it:

    <html><body>
    <dl><dt>Updated</dt><dd>May</dd></dl>
    <ul>
    <li><a href="https://a.example/">A</a></li>

- Right: exit 1 with "it's cut short", as without the second line. Neither `<ul>` nor `<html>` is
  closed, and NOTES.md's limit for a `</dl>` in a note doesn't apply.
- Got: "Filed 1 link", so the links after the cut are lost without a word.

**4. A whole export can be refused as cut short, if a folder's last link has a note.**

    <!DOCTYPE NETSCAPE-Bookmark-file-1>
    <DL><p>
    <DT><H3>F</H3>
    <DL><p>
    <DT><A HREF="https://a.example/">A</A>
    <DD>my note
    </DL><p>
    <HR NAME="Work">
    <DT><A HREF="https://b.example/">B</A>
    </DL><p>

- Right: two links, as with a plain `<HR>` or without the note. Every list is closed.
- Got: exit 1, "it's cut short: a <DL> list is never closed", with no line to look at. It's the same
  with `<HR/>`, `<BR>`, `<!-- see <b>old</b> -->` or a commented-out bookmark in the separator's place.
- This whole page, on one line, is also refused as cut short, for its `<ul>`:

      <html><body><ul><li><a href="https://a.example/">A</a></li></ul><p><a href="https://b.example/">B</a></p></body></html>

**5. A readable export is refused if it's given as `<(cmd)`.** In bash, with
`<(cat examples/tagged.html)` in place of in.html:

- Right: 10 links, as when the same bytes are piped to `/dev/stdin`.
- Got: exit 2, "/dev/fd/63: access is denied". So do `--hints <(cmd)`, `-o >(cmd)` and a pipe named as
  `/dev/fd/0`. It isn't the system that refuses: `cat` reads such a name, and strace shows no call denied.

### For the owner to decide
These could hurt a user, but look deliberate, or could fairly be wanted. I saw each of them.
- With `--hints a.txt --hints b.txt`, a.txt is passed over with no warning, though exports and
  `--ignore` add up. a.txt isn't protected either, so `-o a.txt` overwrites it.
- An export with a run of zero bytes in place of some entries, as a broken download can leave, passes
  as whole. examples/tagged.html with five entries zeroed gave 5 links, and exit 0.
- A sign-in page that was saved in place of an export passes, and gives bookmarks such as `/forgot`.
  A link in a page's `<script>` gives the bookmark `${url}`.
- A page's relative addresses are saved as they're written, even with a `<base>`. So two sites'
  `about.html` become one link.
- One old Firefox live bookmark with a `FEEDURL` and no `HREF` stops the whole export, with its line.
- A merged link keeps its first title even if that's just the address, and a later copy has a real one.
