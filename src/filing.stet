// Gives each link one home.
import unicode
import ./hierarchy { Hierarchy, Percent }
import ./links { Bookmark, Link }

pub type Positive = Int where it >= 1

pub data Rules {
  max_depth: Positive,
  min_links: Positive,
  threshold: Percent,
  ignored_tags: List<Text> = [],
}

fn Rules.allows_folder(self, tag: Str, link_count: Size) -> Bool {
  link_count >= @min_links
    and not @ignored_tags.any(ignored => unicode.name_key(ignored) == unicode.name_key(tag))
}

// The names of a folder and those around it, from the top down. The unsorted folder's is empty.
pub type FolderPath = List<Text>

pub type FiledLink { pub readonly link: Link, pub readonly folder: FolderPath }
  // A link only sits under folders that are named for its own tags.
  claim every name in @folder { @link.tags.has(name) }

// Merges the repeated addresses, and chooses a folder for each.
pub fn organize(bookmarks: [Bookmark], rules: Rules) -> List<FiledLink> {
  // Each distinct address appears exactly once, with its earliest date and just its own tags.
  claim every bookmark in bookmarks {
    any filed in result { filed.link.key == bookmark.key }
  }

  claim every i in 0..result.size {
    every j in 0..i { result[i].link.key != result[j].link.key }
  }

  claim every filed in result { links.is_faithful(filed.link, bookmarks) }

  claim every filed in result { filed.folder.size <= rules.max_depth }

  merged = links.merge(bookmarks)
  tags = hierarchy.infer(merged, rules.threshold, (tag, count) => rules.allows_folder(tag, count))
  folders = choose_folders(merged, tags, rules)
  merged.map(link => file(link, tags, folders, rules.max_depth))
}

// Returns the folders that are large enough to keep, counting the links in their subfolders.
//
// The folders take turns in order of preference, so each comes before its parent. One that's kept
// takes all the links that are still waiting for it. A tiny one leaves them to their next choice,
// which is its parent unless they have a better one.
fn choose_folders(all_links: [Link], tags: Hierarchy, rules: Rules) -> Set<FolderPath> {
  var candidates = Map<FolderPath, List<Size>>()
  for position, link in all_links {
    for path in possible_homes(link, tags, rules.max_depth) {
      candidates.get_or_insert(path, []).push(position)
    }
  }

  var kept = Set<FolderPath>(), has_home = List.filled(all_links.size, false)
  for path in candidates.keys().sorted_by(path => preference(path, tags)) {
    waiting = candidates[path].filter(position => not has_home[position])
    if waiting.size < rules.min_links and not kept.has(path) { continue }
    for position in waiting { has_home[position] = true }

    // The folders around a large one are large too.
    for depth in 1..=path.size { kept.add(path[..depth]) }
  }

  kept
}

fn file(link: Link, tags: Hierarchy, folders: Set<FolderPath>, max_depth: Positive) -> FiledLink {
  claim identical(result.link, link) and result.folder.size <= max_depth

  choices = possible_homes(link, tags, max_depth).filter(path => folders.has(path))
  FiledLink { link, folder: choices.min_by(path => preference(path, tags)) else [] }
}

// Returns a path to each of the link's tags, unless it would be too deep. A path leaves out any
// broader tag that the link doesn't have. So the parent of each path is in the result as well.
fn possible_homes(link: Link, tags: Hierarchy, max_depth: Positive) -> List<FolderPath> {
  claim every path in result {
    path.size <= max_depth and every name in path { link.tags.has(name) }
  }

  var paths = List<FolderPath>()
  for tag in link.tags {
    if not tags.has(tag) { continue }
    path = tags.lineage(tag).filter(name => link.tags.has(name))
    if path.size <= max_depth { paths.push(path) }
  }

  paths
}

// A key that sorts the best home first. The deepest keeps the most tags, and among those, the
// rarest tag says the most about a link.
fn preference(path: FolderPath, tags: Hierarchy) -> (Int, Size, FolderPath) {
  name = path.last() else panic("a possible home is named for a tag")
  (-path.size, tags.link_count(name), path)
}
