# Reviews

## 2027-01-07, at 8862349

### What I tried
- 3,000 random collections with hints, options and `--strip-tracking`, each also shuffled, against a
  separate check of the addresses, dates, tags, folder limits and report. Nothing differed.
- Odd addresses, queries, tags, dates, character sets, hints files and Pinboard posts. Unescaped
  markup and quotes, exports joined into one file, and a nested export cut at every byte.
- Outputs that are links, pipes, missing folders or the input itself, and converting the output again.
- 100,000 bookmarks with thousands of hints or `--ignore`s, 200 tags on each link, and huge titles,
  notes and queries. The slowest took 18 s.

### Bugs, worst first
All three are in HTML exports, and exit with 0 and no warning. Each was run as
`tmp/main in.html -o out.html -r lost.csv`. Each export has the lines shown between this start and end:

    <!DOCTYPE NETSCAPE-Bookmark-file-1>
    <DL><p>
    ...
    </DL><p>

**1. Some stray quotes cut an address or its tags short, and can lose a link.**

    <DT><A HREF="https://s.example/?q="E=mc2"" ADD_DATE="5" TAGS="t">One</A>
    <DT><A HREF="https://s.example/?q="F=ma"" ADD_DATE="6" TAGS="t">Two</A>

- Right: exit 1 with nothing saved, as for `?q="mc2"`. NOTES.md says that an export with a stray quote
  in an address or tags is refused, and its rule 1 that no address is lost or made up.
- Got: "Filed 1 link, after merging 1 repeat". `One` is saved as `https://s.example/?q=`, and `Two`
  is gone.
- Likewise, `HREF="javascript:location.href="https://a.example/save?url="+location.href"` is saved as
  `javascript:location.href=`, and two such bookmarklets become one.
- `TAGS="physics,"e=mc2",relativity"` keeps only `physics`, and `TAGS="html,">,xss"` only `html`. The
  other tags aren't in the report, though SPEC.md says that every missing tag is.

**2. A `<meta charset>` in one title or note garbles the other links.** This file is in UTF-8:

    <DT><A HREF="https://a.example/café" TAGS="café">Café</A>
    <DT><A HREF="https://b.example/">Is <meta charset="iso-8859-1"> needed?</A>

- Right: the first link is unchanged. NOTES.md says that markup in a title or a note is kept as text.
- Got: the address `https://a.example/cafÃ©`, which is another page, with the tag `cafÃ©` and the
  title `CafÃ©`. It doesn't happen if the export's header names its own character set.

**3. Two exports in one file, as from `cat a.html b.html > in.html`, spoil a note and can hide a cut.**
a.html has the first two lines here, and b.html has the third:

    <DT><A HREF="https://a.example/">A</A>
    <DD>my note
    <DT><A HREF="https://b.example/">B</A>

- Right: A's note is `my note`, as when the files are given separately, or else the file is refused.
- Got: the note goes on with `</DL>`, `<!DOCTYPE NETSCAPE-Bookmark-file-1>` and `<DL>`.
- If a.html is cut after `my no`, it's refused by itself. Joined to b.html it passes, so whatever came
  after the cut is lost without a word. NOTES.md says that an export that's cut short is refused.

### For the owner to decide
These could hurt a user, but look deliberate, or could fairly be wanted. I saw each of them.
- An export's folders, keywords and private and unread flags are dropped with no warning. So a browser
  export with folders and no tags all goes in `Unsorted`, and the report is empty.
- An export that's cut just after a note ending in an unescaped `</dl>` passes as whole.
- An unescaped `<DT><A HREF=…>` in a note becomes a bookmark, and the note's words after it are lost.
  The unescaped title `The <b> and <i> elements` becomes `The and elements`.
- In an ordinary page, `<li><a href=…>A</a> and <a href=…>B</a>` gives one bookmark, with B's address
  in its title. NOTES.md's rule for titles allows that, but it also says that each link is a bookmark.
- `Maße` and `Masse`, which are different words, become one tag, and no hint can part them. Turkish
  `IŞIK` and `ışık` stay two.
- A page is kept twice if it's saved as `/é` and `/%c3%a9` (`/%C3%A9` does merge), as `?q='` and
  `?q=%27`, as `/x/../y` and `/y`, or under a host and its `xn--` form.
- With `--strip-tracking`, `/d ?utm_a` merges with `/d`, though it was the page `/d%20`. And
  `?gclid &utm_a` becomes `?gclid ` with a space at the end, which a browser would drop.
- A `nest` in rarer tags can leave a common tag with no folder. With `nest: a, b, c` and links tagged
  `c,a`, `c,a`, `c,b`, `c,b`, `c`, `c`, `a` and `b`, all six lose `c`. That is reported.
- A hints file whose lines end in a bare CR is read as one line. If it starts with a comment, all its
  hints are passed over with no warning.
- If the bookmark file can't be saved, the old report has already been replaced. It exits with 3.
