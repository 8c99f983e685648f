// Gives each tag one spelling, so that Python and python are counted and filed as one.
import unicode
import ./links { Bookmark }

pub fn unify(bookmarks: [Bookmark]) -> List<Bookmark> {
  claim result.size == bookmarks.size
  claim every i, bookmark in bookmarks { is_respelled(result[i], bookmark) }

  // No tag is left with two spellings, which would split its folder, or report it as lost from it.
  claim every first in result {
    every second in result { has_same_spellings(first.tags, second.tags) }
  }

  usual = usual_spellings(bookmarks)
  bookmarks.map(bookmark => Bookmark { ..bookmark, tags: bookmark.tags.map(tag => usual[tag]) })
}

// Whether the two have the same tags but for their spelling, and differ in nothing else.
spec fn is_respelled(after: Bookmark, before: Bookmark) -> Bool {
  after == Bookmark { ..before, tags: after.tags }
    and after.tags.size == before.tags.size
    and every i, tag in before.tags { unicode.name_key(after.tags[i]) == unicode.name_key(tag) }
}

spec fn has_same_spellings(tags: [Text], others: [Text]) -> Bool {
  every tag in tags {
    every other in others {
      if unicode.name_key(tag) == unicode.name_key(other) { tag == other }
    }
  }
}

// Maps each spelling to its tag's most used one. A tie goes to the first in byte order.
fn usual_spellings(bookmarks: [Bookmark]) -> Map<Text, Text> {
  claim every written, usual in result { unicode.name_key(usual) == unicode.name_key(written) }
  claim every written, usual in result {
    every other, its_usual in result {
      if unicode.name_key(written) == unicode.name_key(other) { usual == its_usual }
    }
  }

  var counts = Map<Text, Int>()
  for bookmark in bookmarks {
    for tag in bookmark.tags { counts.increment(tag) }
  }

  var usual = Map<Text, Text>()
  groups = counts.keys().group_by(tag => unicode.name_key(tag))
  for key, spellings in groups {
    invariant every written, _ in usual { not _rest.has(unicode.name_key(written)) }

    best = spellings.min_by(tag => (-counts[tag], tag[..])) else panic("no group is empty")
    prove every tag in spellings { unicode.name_key(tag) == key }
    spec before = usual
    for tag in spellings {
      invariant every written, chosen in usual {
        before.get(written) == chosen or (unicode.name_key(written) == key and chosen == best)
      }

      usual[tag] = best
    }
  }

  usual
}
