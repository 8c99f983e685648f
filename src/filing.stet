// Gives each link one home.
import ./hierarchy { Hierarchy, Percent }
import ./links { Bookmark, Link }

pub type Positive = Int where it >= 1

pub data Rules { max_depth: Positive, threshold: Percent }

// The names of a folder and those around it, from the top down. The unsorted folder's is empty.
pub type FolderPath = List<Text>

pub type FiledLink { pub readonly link: Link, pub readonly folder: FolderPath }
  // A link only sits under folders that are named for its own tags.
  claim every name in @folder { @link.tags.has(name) }

// Merges the repeated addresses, and chooses a folder for each.
pub fn organize(bookmarks: [Bookmark], rules: Rules) -> List<FiledLink> {
  // Each distinct address appears exactly once, with its earliest date and just its own tags.
  claim every bookmark in bookmarks {
    any filed in result { filed.link.key == bookmark.key }
  }

  claim every i in 0..result.size {
    every j in 0..i { result[i].link.key != result[j].link.key }
  }

  claim every filed in result { links.is_faithful(filed.link, bookmarks) }

  claim every filed in result { filed.folder.size <= rules.max_depth }

  merged = links.merge(bookmarks)
  tags = hierarchy.infer(merged, rules.threshold, (_, _) => true)
  merged.map(link => file(link, tags, rules.max_depth))
}

fn file(link: Link, tags: Hierarchy, max_depth: Positive) -> FiledLink {
  claim identical(result.link, link) and result.folder.size <= max_depth

  choices = possible_homes(link, tags, max_depth)
  FiledLink { link, folder: choices.min_by(path => preference(path, tags)) else [] }
}

// Returns a path to each of the link's tags, unless it would be too deep. A path leaves out any
// broader tag that the link doesn't have. So the parent of each path is in the result as well.
fn possible_homes(link: Link, tags: Hierarchy, max_depth: Positive) -> List<FolderPath> {
  claim every path in result {
    path.size <= max_depth and every name in path { link.tags.has(name) }
  }

  var paths = List<FolderPath>()
  for tag in link.tags {
    if not tags.has(tag) { continue }
    path = tags.lineage(tag).filter(name => link.tags.has(name))
    if path.size <= max_depth { paths.push(path) }
  }

  paths
}

// A key that sorts the best home first. The deepest keeps the most tags, and among those, the
// rarest tag says the most about a link.
fn preference(path: FolderPath, tags: Hierarchy) -> (Int, Size, FolderPath) {
  name = path.last() else panic("a possible home is named for a tag")
  (-path.size, tags.link_count(name), path)
}
