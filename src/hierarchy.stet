// Works out which tags belong inside others, from how they were used together.
import ./links { Link }

pub type Percent = Int where 1 <= it <= 100

// A forest of tags.
pub type Hierarchy { nodes: Map<Text, Node> }
  // A parent is on more links than its child, so there are no cycles.
  claim every _, node in @nodes {
    if node.parent is some(parent) {
      @nodes.get(parent) is some(outer) and outer.link_count > node.link_count
    }
  }

type Node { link_count: Size, parent: Text? }

pub spec fn count_tagged(links: [Link], tag: Str) -> Int { links.count(link => link.tags.has(tag)) }

spec fn count_shared(links: [Link], first: Str, second: Str) -> Int {
  links.count(link => link.tags.has(first) and link.tags.has(second))
}

// Whether `outer` is on more links than `inner`, including `threshold` percent of inner's.
spec fn is_broader_on(links: [Link], outer: Str, inner: Str, threshold: Int) -> Bool {
  count_tagged(links, outer) > count_tagged(links, inner)
    and 100 * count_shared(links, inner, outer) >= threshold * count_tagged(links, inner)
}

// Whether each tag is inside the narrowest one that's broader, and at the top if none is.
pub spec fn Hierarchy.follows(self, links: [Link], threshold: Int) -> Bool {
  every tag, node in @nodes {
    node.link_count == count_tagged(links, tag)
      and is_right_parent(node.parent, tag, @nodes, links, threshold)
  }
}

spec fn is_right_parent<V>(
  choice: Text?,
  tag: Str,
  tags: Map<Text, V>,
  links: [Link],
  threshold: Int,
) -> Bool {
  (if choice is some(parent) {
    tags.has(parent) and is_broader_on(links, parent, tag, threshold)
  })
    and every other, _ in tags {
      if is_broader_on(links, other, tag, threshold) {
        choice is some(parent) and count_tagged(links, parent) <= count_tagged(links, other)
      }
    }
}

// Arranges the tags that `is_wanted` accepts, given each one's name and its number of links.
//
// A tag's parent is the narrowest of the tags that are broader than it, so that django goes inside
// python and not straight inside programming. A tie goes to the one that shares more links with it,
// and then to the first by name.
pub fn infer(links: [Link], threshold: Percent, is_wanted: fn(Str, Size) -> Bool) -> Hierarchy {
  claim every tag: Text {
    count = count_tagged(links, tag)
    result.has(tag) == (count > 0 and is_wanted(tag, count))
  }

  claim result.follows(links, threshold)

  var tagged = positions_by_tag(links)
  tagged.retain((tag, positions) => is_wanted(tag, positions.size))
  prove every tag, positions in tagged { lists_tagged(positions, links, tag) }
  prove every tag: Text {
    count = count_tagged(links, tag)
    tagged.has(tag) == (count > 0 and is_wanted(tag, count))
  }

  var nodes = Map<Text, Node>()
  for tag, positions in tagged {
    invariant every other: Text {
      nodes.has(other) == (tagged.has(other) and not _rest.has(other))
    }

    invariant every other, node in nodes {
      node.link_count == count_tagged(links, other)
        and is_right_parent(node.parent, other, tagged, links, threshold)
    }

    parent = choose_parent(tag, links, tagged, threshold)
    nodes[tag] = Node { link_count: positions.size, parent }
  }

  Hierarchy { nodes }
}

fn positions_by_tag(links: [Link]) -> Map<Text, List<Size>> {
  claim every tag: Text { result.has(tag) == (count_tagged(links, tag) > 0) }
  claim every tag, positions in result { lists_tagged(positions, links, tag) }

  var tagged = Map<Text, List<Size>>()
  for position, link in links {
    invariant every tag: Text {
      tagged.has(tag) == (count_tagged(links[..position], tag) > 0)
    }

    invariant every tag, positions in tagged { lists_tagged(positions, links[..position], tag) }

    for tag in link.tags {
      invariant every other: Text {
        end = if link.tags.has(other) and not _rest.has(other) { position + 1 } else { position }
        tagged.has(other) == (count_tagged(links[..end], other) > 0)
          and if tagged.get(other) is some(positions) {
            lists_tagged(positions, links[..end], other)
          }
      }

      tagged.get_or_insert(tag, []).push(position)
    }
  }

  tagged
}

// Whether the links at `positions` are the ones that have `tag`.
spec fn lists_tagged(positions: [Size], links: [Link], tag: Str) -> Bool {
  positions.size == count_tagged(links, tag)
    and (every i in positions { i < links.size })
    and every other: Text {
      count_at(positions, links, other) == count_shared(links, tag, other)
    }
}

spec fn count_at(positions: [Size], links: [Link], tag: Str) -> Int {
  positions.count(i => links.get(i) is some(link) and link.tags.has(tag))
}

// Counts how many of the links at `positions` have each tag.
fn count_tags(links: [Link], positions: [Size]) -> Map<Str, Int> {
  claim every tag: Text { (result.get(tag) else 0) == count_at(positions, links, tag) }

  var counts = Map<Str, Int>()
  for done, position in positions {
    invariant every tag: Text {
      (counts.get(tag) else 0) == count_at(positions[..done], links, tag)
    }

    link = links[position]
    for tag in link.tags {
      invariant every other: Text {
        (counts.get(other) else 0)
          == count_at(positions[..done], links, other)
            + Int(link.tags.has(other) and not _rest.has(other))
      }

      counts.increment(tag)
    }
  }

  counts
}

fn choose_parent(
  tag: Str,
  links: [Link],
  tagged: Map<Text, List<Size>>,
  threshold: Percent,
) -> Text? {
  proved require tagged.has(tag) and count_tagged(links, tag) > 0
  proved require every other, positions in tagged { lists_tagged(positions, links, other) }
  claim is_right_parent(result, tag, tagged, links, threshold)

  positions = tagged[tag]
  broader = count_tags(links, positions).filter_map((other, shared) => {
    other_count = (try tagged.get(other)).size
    if not is_broader(other_count, positions.size, shared, threshold) { return none }
    (other_count, -shared, other)
  })

  broader.min()?.2
}

// Whether a tag that's on `outer` links is broader than one that's on `inner`, if `shared` links
// have both.
fn is_broader(outer: Size, inner: Size, shared: Int, threshold: Percent) -> Bool {
  outer > inner and shared * 100 >= inner * threshold
}

pub fn Hierarchy.has(self, tag: Str) -> Bool { @nodes.has(tag) }

pub fn Hierarchy.link_count(self, tag: Str) -> Size {
  require @has(tag)

  @nodes[tag].link_count
}

// The tags that `tag` is inside, from the broadest down.
pub spec fn Hierarchy.ancestors(self, tag: Text) -> [Text] {
  decreases (1 << 56) - (@nodes.get(tag)?.link_count else 0)
  claim every outer in result {
    @has(outer) and @has(tag) and @nodes[outer].link_count > @nodes[tag].link_count
  }

  parent = @nodes.get(tag)?.parent else return []
  @ancestors(parent) + [parent]
}

// Returns `tag` and all the tags that it's inside, from the broadest down.
pub fn Hierarchy.lineage(self, tag: Str) -> List<Text> {
  require @has(tag)
  claim result == @ancestors(tag) + [tag]

  var lineage: List<Text> = [tag], current = tag
  while @nodes[current].parent is some(parent) {
    invariant @has(current)
    invariant @ancestors(current) + lineage.reversed() == @ancestors(tag) + [tag]
    invariant lineage.last() == current

    lineage.push(parent)
    current = parent
  }

  lineage.reverse()
  lineage
}
