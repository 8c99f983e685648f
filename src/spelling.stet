// Gives each tag one spelling, so that Python and python are counted and filed as one.
import unicode
import ./links { Bookmark }

pub fn unify(bookmarks: [Bookmark]) -> List<Bookmark> {
  claim result.size == bookmarks.size
  claim every i, bookmark in bookmarks { is_respelled(result[i], bookmark) }

  usual = usual_spellings(bookmarks)
  bookmarks.map(bookmark => Bookmark { ..bookmark, tags: bookmark.tags.map(tag => usual[tag]) })
}

// Whether the two have the same tags but for their spelling, and differ in nothing else.
spec fn is_respelled(after: Bookmark, before: Bookmark) -> Bool {
  after == Bookmark { ..before, tags: after.tags }
    and after.tags.size == before.tags.size
    and every i, tag in before.tags { unicode.name_key(after.tags[i]) == unicode.name_key(tag) }
}

// Maps each spelling to its tag's most used one. A tie goes to the first in byte order.
fn usual_spellings(bookmarks: [Bookmark]) -> Map<Text, Text> {
  claim every written, usual in result { unicode.name_key(usual) == unicode.name_key(written) }

  var counts = Map<Text, Int>()
  for bookmark in bookmarks {
    for tag in bookmark.tags { counts.increment(tag) }
  }

  var usual = Map<Text, Text>()
  for _, spellings in counts.keys().group_by(tag => unicode.name_key(tag)) {
    best = spellings.min_by(tag => (-counts[tag], tag[..])) else panic("no group is empty")
    for tag in spellings { usual[tag] = best }
  }

  usual
}
