# tagfolders

Turns a freely tagged bookmark collection into a folder tree, by working out which tags belong inside
others. It saves a bookmark file that a browser can import, and a report of the tags that the folders
no longer express.

Build it with `stet release -o out/tagfolders`, and then try it:

    $ out/tagfolders examples/tagged.html --out bookmarks.html --report lost-tags.csv
    cooking (4)
      bread (3)
    programming (5)
      python (3)
    Unsorted (1)
    Filed 10 links, after merging 1 repeat.
    The report lists 4 lost tags, on 5 links.

    $ head -3 lost-tags.csv
    tag,folder,address,title
    django,programming > python,https://code.example/django,Django tutorial
    rust,programming,https://code.example/ownership,Ownership

Give it one or more exports. Each is a bookmark HTML file with `TAGS`, as Firefox and most
bookmarking services write, or Pinboard's JSON.

| Option | Default | Meaning |
|-|-|-|
| `-o`, `--out FILE` | required | Where to save the bookmark file |
| `-r`, `--report FILE` | required | Where to save the lost tags, as CSV in UTF-8, with a row for each tag of each link |
| `--depth N` | 3 | How many levels of folders there may be |
| `--min-links N` | 3 | The fewest links that a folder may hold, counting its subfolders |
| `--threshold PERCENT` | 80 | How many of a tag's links need a broader tag for it to be nested |
| `--ignore TAG` | | Make no folder for this tag, such as `toread`. It's still reported. Can be repeated |

It exits with 1 if an export is damaged, 2 for a wrong option or a file that can't be read, and 3 if
an output can't be saved. 100,000 bookmarks take a second or two, and a million take 10 to 15 seconds
and nearly 2 GB.

## How it chooses

1. Repeated addresses become one link, with the earliest date and all the tags.
2. One tag is *broader* than another if it's on more links, including at least 80% of the other's.
   Each tag goes inside the narrowest tag that's broader than it.
3. A link can go in the folder of any of its tags, on a path that leaves out the broader tags that it
   doesn't have. It takes the deepest within the limit, and among those, the one for the rarest tag.
4. A tiny folder is dropped, and its links take their next choice. That's the parent, unless another
   of their tags has a better folder. A link with no choice left goes in `Unsorted`.

## What's proved, and what's tested

The proofs start at the bookmarks that the readers return, and hold for any of those and any options.
They're about runs that finish, so they don't rule out a crash or running out of memory.

**Merging**
- Each distinct address is filed exactly once, and none is made up.
- A link has the earliest date of its bookmarks, all of their tags, and no others. Giving a tag one
  spelling doesn't turn it into another tag, and no tag is left with two.

**Filing**
- Any tag that's on at least `--min-links` links and isn't ignored can have a folder, and no other
  can. Each goes inside the narrowest of those that's broader than it, or at the top if none is.
- A link's folders are all named for its own tags, follow that nesting, and are no deeper than the
  limit.
- No folder but the unsorted one is tiny, counting its subfolders.
- Links aren't held back. Those that could go in a folder, but sit higher up or are unsorted, are too
  few to fill it. So fewer than `--min-links` unsorted links have the same most used tag, leaving
  ignored tags aside.

**The two files**
- The tree holds each link once, in the folder that it was given, and has no empty folder. The
  unsorted folder never has the name of a tag's folder beside it.
- The bookmark file is that tree in the import format, with one entry for each link, which has its
  address, date and tags. No text in it has an unescaped `<`, `>` or `"`.
- The report has one row for each tag that's missing from a link's path, made from that link's
  folder, address and title, and no other rows but the header.
- A run that succeeds has saved both files, and made them from the bookmarks of all the exports, by
  the options that it was given. If reading an export or saving a file fails, it doesn't exit with 0.
- Nothing is saved to a file until it has passed a comparison with every export.

**Only tested**
- Reading the exports, and noticing that one is damaged or in another format. Generated exports in
  several layouts, with unescaped markup in their titles, notes and folder names, have to give
  exactly their own links. They were written from knowledge of the formats, and no real export has
  been tried. NOTES.md has the cases that can't be told apart.
- Deciding which addresses are the same, tidying the spaces in a tag, and which title, notes and
  spellings a merged link keeps.
- Ties between parents, and the choice between equally deep folders. The whole filing is compared
  with a slow model.
- The order of folders, links and rows, and the outline and totals that are printed.
- Turning a row into CSV, and that an importer understands the format. Both files are read back on
  generated input, but the bookmark file hasn't been tried in a real browser.
- Reading the command line, the comparison that tells whether two names are one file, and writing
  each file to the disk, whole or not at all.

test/rules.py, which needs Python 3, checks the rules again with Python's own readers, on the files
that the built program saves for 100,000 bookmarks.
