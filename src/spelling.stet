// Gives each tag one spelling, so that Python and python are counted and filed as one, and so are
// the spellings in a `same` hint.
import ./hints { Hint }
import ./links { Bookmark }
import ./synonyms { Synonyms }

// Everything that names a tag. From here on, two tags are the same only if their texts are.
pub data Unified { bookmarks: List<Bookmark>, hints: List<Hint>, ignored: List<Text> }

pub fn unify(bookmarks: [Bookmark], given: [Hint], ignored: [Text], same: Synonyms) -> Unified {
  // One table respells them all. So no tag is left with two spellings, which would split its
  // folder, report it as lost from it, or hide it from a hint.
  claim any usual: Map<Text, Text> {
    has_one_spelling_each(usual, same)
      and result.bookmarks.size == bookmarks.size
      and (every i, after in result.bookmarks {
        after == Bookmark { ..bookmarks[i], tags: after.tags }
          and is_respelled(after.tags, bookmarks[i].tags, usual)
      })
      and result.hints.size == given.size
      and (every i, after in result.hints {
        after == Hint { ..given[i], tags: after.tags }
          and is_respelled(after.tags, given[i].tags, usual)
      })
      and is_respelled(result.ignored, ignored, usual)
  }

  // A bookmark's tag is then among the ignored just if it was named in some spelling.
  claim every after in result.bookmarks {
    every tag in after.tags {
      result.ignored.has(tag) == any named in ignored { same.key(named) == same.key(tag) }
    }
  }

  usual = usual_spellings(bookmarks, named_tags(given, ignored), same)
  Unified {
    bookmarks: bookmarks.map(each => Bookmark { ..each, tags: respell(each.tags, usual) }),
    hints: given.map(hint => Hint { ..hint, tags: respell(hint.tags, usual) }),
    ignored: respell(ignored, usual),
  }
}

// The tags that are in a hint or are ignored, but that no bookmark has.
pub fn Unified.unused_tags(self) -> Set<Text> {
  claim every tag: Text {
    result.has(tag)
      == ((@ignored.has(tag) or any hint in @hints { hint.tags.has(tag) })
        and every bookmark in @bookmarks { not bookmark.tags.has(tag) })
  }

  var unused = Set.of(named_tags(@hints, @ignored))
  for bookmark in @bookmarks {
    for tag in bookmark.tags { _ = unused.swap_remove(tag) }
  }

  unused
}

fn named_tags(given: [Hint], ignored: [Text]) -> List<Text> {
  given.flat_map(hint => hint.tags) + ignored
}

fn respell(tags: [Text], usual: Map<Text, Text>) -> List<Text> {
  claim is_respelled(result, tags, usual)

  tags.map(tag => usual[tag])
}

spec fn is_respelled(after: [Text], before: [Text], usual: Map<Text, Text>) -> Bool {
  after.size == before.size and every i, tag in before { usual.get(tag) == after[i] }
}

// Whether all the spellings of a tag become one of that tag's, which is the hinted one if it has
// one.
spec fn has_one_spelling_each(usual: Map<Text, Text>, same: Synonyms) -> Bool {
  every written, chosen in usual {
    same.key(chosen) == same.key(written)
      and (if same.name(written) is some(name) { chosen == name })
      and every other, its_chosen in usual {
        if same.key(written) == same.key(other) { chosen == its_chosen }
      }
  }
}

// Maps each spelling to its tag's hinted one, or else to the one that's on the most bookmarks. A
// tie goes to the first in byte order.
fn usual_spellings(bookmarks: [Bookmark], named: [Text], same: Synonyms) -> Map<Text, Text> {
  claim has_one_spelling_each(result, same)

  var counts = Map<Text, Int>()
  for tag in named { counts[tag] = 0 }
  for bookmark in bookmarks {
    for tag in bookmark.tags { counts.increment(tag) }
  }

  var usual = Map<Text, Text>()
  groups = counts.keys().group_by(tag => same.key(tag))
  for key, spellings in groups {
    invariant every written, _ in usual { not _rest.has(same.key(written)) }

    most_used = spellings.min_by(tag => (-counts[tag], tag[..])) else panic("no group is empty")
    best = same.name(most_used) else most_used
    prove every tag in spellings { same.key(tag) == key }
    spec before = usual
    for tag in spellings {
      invariant every written, chosen in usual {
        before.get(written) == chosen or (same.key(written) == key and chosen == best)
      }

      usual[tag] = best
    }
  }

  usual
}
