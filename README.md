# tagfolders

Turns a freely tagged bookmark collection into a folder tree, by working out which tags belong inside
others. It saves a bookmark file that a browser can import, and a report of the tags that the folders
no longer express.

Build it with `stet release -o out/tagfolders`, and then try it:

    $ out/tagfolders examples/tagged.html --out bookmarks.html --report lost-tags.csv
    cooking (4)
      bread (3)
    programming (5)
      python (3)
    Unsorted (1)
    Filed 10 links, after merging 1 repeat.
    The report lists 4 lost tags, on 5 links.

    $ head -3 lost-tags.csv
    tag,folder,address,title
    django,programming > python,https://code.example/django,Django tutorial
    rust,programming,https://code.example/ownership,Ownership

Give it one or more exports. Each is a bookmark HTML file with `TAGS`, as Firefox and most
bookmarking services write, or Pinboard's JSON.

| Option | Default | Meaning |
|-|-|-|
| `-o`, `--out FILE` | required | Where to save the bookmark file |
| `-r`, `--report FILE` | required | Where to save the lost tags, as CSV in UTF-8, with a row for each tag of each link |
| `--depth N` | 3 | How many levels of folders there may be |
| `--min-links N` | 3 | The fewest links that a folder may hold, counting its subfolders |
| `--threshold PERCENT` | 80 | How many of a tag's links need a broader tag for it to be nested |
| `--ignore TAG` | | Make no folder for this tag, such as `toread`. It's still reported. Can be repeated |

It exits with 1 if an export is damaged, 2 for a wrong option or a file that can't be read, and 3 if
an output can't be saved. 100,000 bookmarks take a second or two, and a million take about 15 seconds
and 1.7 GB.

## How it chooses

1. Repeated addresses become one link, with the earliest date and all the tags.
2. One tag is *broader* than another if it's on more links, including at least 80% of the other's.
   Each tag goes inside the narrowest tag that's broader than it.
3. A link can go in the folder of any of its tags, on a path that leaves out the broader tags that it
   doesn't have. It takes the deepest within the limit, and among those, the one for the rarest tag.
4. A tiny folder is dropped, and its links take their next choice. That's the parent, unless another
   of their tags has a better folder. A link with no choice left goes in `Unsorted`.

## What's proved, and what's tested

These are proved for any bookmarks that have been read, and any options:

- Each distinct address is filed exactly once, and none is made up.
- A link has the earliest date of its bookmarks, all of their tags, and no others. Giving a tag one
  spelling doesn't turn it into another tag.
- A link's folders are all named for its own tags, and are no deeper than the limit.
- The list of lost tags has every tag that's missing from a link's path, and no others.

It's also proved that nothing is saved until the check that the outputs aren't exports has passed.

The rest is only tested: reading the exports, deciding which addresses are the same, that check
itself, passing each step's result to the next, and turning the filed links and lost tags into the
two files. So are the choice of folders and the folding of tiny ones, which are compared with a slow
model. test/rules.py, which needs Python 3, checks the rules again on the files that the built
program saves for 100,000 bookmarks. The output hasn't been tried in a real browser.
