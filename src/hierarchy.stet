// Works out which tags belong inside others, from how they were used together.
import ./links { Link }

pub type Percent = Int where 1 <= it <= 100

// A forest of tags. A parent is on more links than its child, so there are no cycles.
pub type Hierarchy { nodes: Map<Text, Node> }

type Node { link_count: Size, parent: Text? }

// Arranges the tags that `is_wanted` accepts, given each one's name and its number of links.
//
// A tag's parent is the narrowest of the tags that are broader than it, so that django goes inside
// python and not straight inside programming. A tie goes to the one that shares more links with it,
// and then to the first by name.
pub fn infer(links: [Link], threshold: Percent, is_wanted: fn(Str, Size) -> Bool) -> Hierarchy {
  var tagged = Map<Text, List<Size>>()
  for position, link in links {
    for tag in link.tags { tagged.get_or_insert(tag, []).push(position) }
  }

  tagged.retain((tag, positions) => is_wanted(tag, positions.size))

  var nodes = Map<Text, Node>()
  for tag, positions in tagged {
    var shared_counts = Map<Str, Int>()
    for position in positions {
      for other in links[position].tags { shared_counts.increment(other) }
    }

    broader = shared_counts.filter_map((other, shared) => {
      other_count = (try tagged.get(other)).size
      if not is_broader(other_count, positions.size, shared, threshold) { return none }
      (other_count, -shared, other)
    })

    parent: Text? = broader.min()?.2
    nodes[tag] = Node { link_count: positions.size, parent }
  }

  Hierarchy { nodes }
}

// Whether a tag that's on `outer` links is broader than one that's on `inner`, if `shared` links
// have both.
fn is_broader(outer: Size, inner: Size, shared: Int, threshold: Percent) -> Bool {
  outer > inner and shared * 100 >= inner * threshold
}

pub fn Hierarchy.has(self, tag: Str) -> Bool { @nodes.has(tag) }

pub fn Hierarchy.link_count(self, tag: Str) -> Size {
  require @has(tag)

  @nodes[tag].link_count
}

// Returns `tag` and all the tags that it's inside, from the broadest down.
pub fn Hierarchy.lineage(self, tag: Str) -> List<Text> {
  require @has(tag)
  claim result.size > 0 and result[result.size - 1] == tag

  var lineage: List<Text> = [tag], current = tag
  while @nodes[current].parent is some(parent) {
    lineage.push(parent)
    current = parent
  }

  lineage.reverse()
  lineage
}
