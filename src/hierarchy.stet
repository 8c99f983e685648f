// Works out which tags belong inside others, from the hints and from how they were used together.
import ./forest { Forest }
import ./links { Link }
import ./placement { Placement }

pub type Percent = Int where 1 <= it <= 100

// `link_counts` has the tags that can have a folder. Hints can put others in `nesting` too.
pub type Hierarchy { link_counts: Map<Text, Size>, pub readonly nesting: Forest }

pub spec fn count_tagged(links: [Link], tag: Str) -> Int { links.count(link => link.tags.has(tag)) }

spec fn count_shared(links: [Link], first: Str, second: Str) -> Int {
  links.count(link => link.tags.has(first) and link.tags.has(second))
}

// Whether `outer` is on more links than `inner`, including `threshold` percent of inner's.
spec fn is_broader_on(links: [Link], outer: Str, inner: Str, threshold: Int) -> Bool {
  count_tagged(links, outer) > count_tagged(links, inner)
    and 100 * count_shared(links, inner, outer) >= threshold * count_tagged(links, inner)
}

// Whether each parent is on more links than its child, as an inferred one is.
pub spec fn nests_in_more_used(nesting: Forest, links: [Link]) -> Bool {
  every tag: Text {
    if nesting.parent(tag) is some(parent) {
      count_tagged(links, parent) > count_tagged(links, tag)
    }
  }
}

// Whether each tag is where a hint puts it, or else inside the narrowest one that can hold it, or
// else at the top.
pub spec fn Hierarchy.follows(self, links: [Link], threshold: Int, hinted: Placement) -> Bool {
  (every tag, count in @link_counts { count == count_tagged(links, tag) }) and every tag: Text {
    if @has(tag) and not hinted.places(tag) {
      is_right_parent(
        @nesting.parent(tag),
        tag,
        @link_counts,
        links,
        threshold,
        @nesting,
        hinted.weak,
      )
    } else {
      @nesting.parent(tag) == hinted.nesting.parent(tag)
    }
  }
}

// A broader tag is only passed over if it's weak, or is inside `tag`.
spec fn is_right_parent<V>(
  choice: Text?,
  tag: Str,
  tags: Map<Text, V>,
  links: [Link],
  threshold: Int,
  nesting: Forest,
  weak: Set<Text>,
) -> Bool {
  (if choice is some(parent) {
    tags.has(parent) and is_broader_on(links, parent, tag, threshold) and not weak.has(parent)
  })
    and every other, _ in tags {
      if is_broader_on(links, other, tag, threshold) {
        weak.has(other)
          or nesting.ancestors(other).has(tag)
          or (choice is some(parent) and count_tagged(links, parent) <= count_tagged(links, other))
      }
    }
}

// Arranges the tags that `is_wanted` accepts, given each one's name and its number of links.
//
// Unless a hint places it, a tag's parent is the narrowest of the tags that are broader than it, so
// that django goes inside python and not straight inside programming. A tie goes to the one that
// shares more links with it, and then to the first by name.
pub fn infer(
  links: [Link],
  threshold: Percent,
  hinted: Placement,
  is_wanted: fn(Str, Size) -> Bool,
) -> Hierarchy {
  claim every tag: Text {
    count = count_tagged(links, tag)
    result.has(tag) == (count > 0 and is_wanted(tag, count))
  }

  claim result.follows(links, threshold, hinted)

  var tagged = positions_by_tag(links)
  tagged.retain((tag, positions) => is_wanted(tag, positions.size))
  prove every tag: Text {
    count = count_tagged(links, tag)
    tagged.has(tag) == (count > 0 and is_wanted(tag, count))
  }

  var link_counts = Map<Text, Size>()
  for tag, positions in tagged { link_counts[tag] = positions.size }
  Hierarchy { link_counts, nesting: settle(links, tagged, threshold, hinted) }
}

// Adds the inferred parents to the hinted ones. The most used tags go first, so it's the least used
// one that gives way where there would be a circle.
fn settle(
  links: [Link],
  tagged: Map<Text, List<Size>>,
  threshold: Percent,
  hinted: Placement,
) -> Forest {
  proved require every tag, positions in tagged {
    positions.size > 0 and lists_tagged(positions, links, tag)
  }

  claim every tag: Text {
    if tagged.has(tag) and not hinted.places(tag) {
      is_right_parent(result.parent(tag), tag, tagged, links, threshold, result, hinted.weak)
    } else {
      result.parent(tag) == hinted.nesting.parent(tag)
    }
  }

  var nesting = hinted.nesting
  turns = tagged.keys().sorted_by(tag => (-tagged[tag].size, tag[..]))
  prove every tag: Text { turns.has(tag) == tagged.has(tag) }
  for turn, tag in turns {
    invariant every other: Text {
      if turns[..turn].has(other) and not hinted.places(other) {
        is_right_parent(
          nesting.parent(other),
          other,
          tagged,
          links,
          threshold,
          nesting,
          hinted.weak,
        )
      } else {
        nesting.parent(other) == hinted.nesting.parent(other)
      }
    }

    prove not turns[..turn].has(tag)
    if hinted.places(tag) { continue }
    parent = choose_parent(tag, links, tagged, threshold, nesting, hinted.weak) else continue
    nesting.put_inside(tag, parent)
  }

  nesting
}

fn positions_by_tag(links: [Link]) -> Map<Text, List<Size>> {
  claim every tag: Text { result.has(tag) == (count_tagged(links, tag) > 0) }
  claim every tag, positions in result { lists_tagged(positions, links, tag) }

  var tagged = Map<Text, List<Size>>()
  for position, link in links {
    invariant every tag: Text {
      tagged.has(tag) == (count_tagged(links[..position], tag) > 0)
    }

    invariant every tag, positions in tagged { lists_tagged(positions, links[..position], tag) }

    for tag in link.tags {
      invariant every other: Text {
        end = if link.tags.has(other) and not _rest.has(other) { position + 1 } else { position }
        tagged.has(other) == (count_tagged(links[..end], other) > 0)
          and if tagged.get(other) is some(positions) {
            lists_tagged(positions, links[..end], other)
          }
      }

      tagged.get_or_insert(tag, []).push(position)
    }
  }

  tagged
}

// Whether the links at `positions` are the ones that have `tag`.
spec fn lists_tagged(positions: [Size], links: [Link], tag: Str) -> Bool {
  positions.size == count_tagged(links, tag)
    and (every i in positions { i < links.size })
    and every other: Text {
      count_at(positions, links, other) == count_shared(links, tag, other)
    }
}

spec fn count_at(positions: [Size], links: [Link], tag: Str) -> Int {
  positions.count(i => links.get(i) is some(link) and link.tags.has(tag))
}

// Counts how many of the links at `positions` have each tag.
fn count_tags(links: [Link], positions: [Size]) -> Map<Str, Int> {
  claim every tag: Text { (result.get(tag) else 0) == count_at(positions, links, tag) }

  var counts = Map<Str, Int>()
  for done, position in positions {
    invariant every tag: Text {
      (counts.get(tag) else 0) == count_at(positions[..done], links, tag)
    }

    link = links[position]
    for tag in link.tags {
      invariant every other: Text {
        (counts.get(other) else 0)
          == count_at(positions[..done], links, other)
            + Int(link.tags.has(other) and not _rest.has(other))
      }

      counts.increment(tag)
    }
  }

  counts
}

fn choose_parent(
  tag: Str,
  links: [Link],
  tagged: Map<Text, List<Size>>,
  threshold: Percent,
  nesting: Forest,
  weak: Set<Text>,
) -> Text? {
  proved require tagged.has(tag) and count_tagged(links, tag) > 0
  proved require every other, positions in tagged { lists_tagged(positions, links, other) }
  claim is_right_parent(result, tag, tagged, links, threshold, nesting, weak)
  claim if result is some(parent) { parent != tag and not nesting.ancestors(parent).has(tag) }

  positions = tagged[tag]
  broader = count_tags(links, positions).filter_map((other, shared) => {
    other_count = (try tagged.get(other)).size
    if not is_broader(other_count, positions.size, shared, threshold) { return none }
    if weak.has(other) { return none }
    (other_count, -shared, other)
  })

  prove every other, _ in tagged {
    if is_broader_on(links, other, tag, threshold) and not weak.has(other) {
      any entry in broader { entry.2 == other }
    }
  }

  // Looking for a circle climbs the tree, so it's only done until a parent is found.
  ranked = broader.sorted()
  prove every entry in ranked {
    tagged.has(entry.2)
      and is_broader_on(links, entry.2, tag, threshold)
      and not weak.has(entry.2)
      and entry.0 == count_tagged(links, entry.2)
  }

  prove every other, _ in tagged {
    if is_broader_on(links, other, tag, threshold) and not weak.has(other) {
      any entry in ranked { entry.2 == other }
    }
  }

  prove every j in 0..ranked.size {
    every i in 0..=j { ranked[i].0 <= ranked[j].0 }
  }

  ranked.first_where(((_, _, other)) => not nesting.is_within(other, tag))?.2
}

// Whether a tag that's on `outer` links is broader than one that's on `inner`, if `shared` links
// have both.
fn is_broader(outer: Size, inner: Size, shared: Int, threshold: Percent) -> Bool {
  outer > inner and shared * 100 >= inner * threshold
}

pub fn Hierarchy.has(self, tag: Str) -> Bool { @link_counts.has(tag) }

pub fn Hierarchy.link_count(self, tag: Str) -> Size {
  require @has(tag)

  @link_counts[tag]
}
