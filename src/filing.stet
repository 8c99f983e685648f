// Gives each link one home.
import unicode
import ./hierarchy { Hierarchy, Percent }
import ./links { Bookmark, Link }

pub type Positive = Int where it >= 1

pub data Rules {
  max_depth: Positive,
  min_links: Positive,
  threshold: Percent,
  ignored_tags: List<Text> = [],
}

fn Rules.allows_folder(self, tag: Str, link_count: Size) -> Bool {
  link_count >= @min_links
    and not @ignored_tags.any(ignored => unicode.name_key(ignored) == unicode.name_key(tag))
}

// The names of a folder and those around it, from the top down. The unsorted folder's is empty.
pub type FolderPath = List<Text>

pub type FiledLink { pub readonly link: Link, pub readonly folder: FolderPath }
  // A link only sits under folders that are named for its own tags.
  claim every name in @folder { @link.tags.has(name) }

// Merges the repeated addresses, and chooses a folder for each.
pub fn organize(bookmarks: [Bookmark], rules: Rules) -> List<FiledLink> {
  // Each distinct address appears exactly once, with its earliest date and just its own tags.
  claim every bookmark in bookmarks {
    any filed in result { filed.link.key == bookmark.key }
  }

  claim every i in 0..result.size {
    every j in 0..i { result[i].link.key != result[j].link.key }
  }

  claim every filed in result { links.is_faithful(filed.link, bookmarks) }

  claim every filed in result { filed.folder.size <= rules.max_depth }

  // No folder is tiny.
  claim every filed in result {
    every depth in 1..=filed.folder.size {
      count_under(result, filed.folder[..depth]) >= rules.min_links
    }
  }

  merged = links.merge(bookmarks)
  tags = hierarchy.infer(merged, rules.threshold, (tag, count) => rules.allows_folder(tag, count))
  homes = choose_homes(merged, tags, rules)
  List.filled_by(merged.size, i => FiledLink { link: merged[i], folder: homes[i] })
}

// How many links are in `folder`, or in the folders inside it.
pub spec fn count_under(collection: [FiledLink], folder: [Text]) -> Int {
  collection.count(filed => folder.is_prefix_of(filed.folder))
}

// Returns each link's folder.
//
// The folders take turns in order of preference, so each comes before its parent. One that's kept
// takes all the links that are still waiting for it. A tiny one leaves them to their next choice,
// which is its parent unless they have a better one.
fn choose_homes(all_links: [Link], tags: Hierarchy, rules: Rules) -> List<FolderPath> {
  claim result.size == all_links.size
  claim every i, home in result { fits(all_links[i], home, rules.max_depth) }
  claim every home in result {
    every depth in 1..=home.size { homes_under(result, home[..depth]) >= rules.min_links }
  }

  candidates = find_candidates(all_links, tags, rules.max_depth)
  var kept = Set<FolderPath>(), homes = List.filled(all_links.size, FolderPath())
  for path in candidates.keys().sorted_by(path => preference(path, tags)) {
    invariant homes.size == all_links.size
    invariant every i, home in homes { fits(all_links[i], home, rules.max_depth) }
    invariant every folder in kept { homes_under(homes, folder) >= rules.min_links }
    invariant every folder in kept { has_lineage(kept, folder) }
    invariant every home in homes { has_lineage(kept, home) }

    waiting = candidates[path].filter(position => homes[position].is_empty())
    if waiting.size < rules.min_links and not kept.has(path) { continue }
    move_in(edit homes, waiting, path)
    keep(edit kept, path)
  }

  homes
}

spec fn fits(link: Link, path: [Text], max_depth: Int) -> Bool {
  path.size <= max_depth and every name in path { link.tags.has(name) }
}

spec fn homes_under(homes: [FolderPath], folder: [Text]) -> Int {
  homes.count(home => folder.is_prefix_of(home))
}

// Whether `folders` has `path` and all the folders around it.
spec fn has_lineage(folders: Set<FolderPath>, path: FolderPath) -> Bool {
  every folder: FolderPath {
    if folder.size > 0 and folder.is_prefix_of(path) { folders.has(folder) }
  }
}

// Gives `path` to the links at `positions`, which have no home yet.
fn move_in(edit homes: List<FolderPath>, positions: [Size], path: FolderPath) {
  proved require positions.all_distinct(position => position)
  proved require every i in positions { i < homes.size and homes[i].is_empty() }
  claim homes.size == old homes.size
  claim every i, home in homes {
    home == if positions.has(i) { path } else { (old homes)[i] }
  }

  claim every folder: FolderPath {
    homes_under(homes, folder)
      == homes_under(old homes, folder)
        + if folder.size > 0 and folder.is_prefix_of(path) { positions.size } else { 0 }
  }

  for done, position in positions {
    invariant homes.size == old homes.size
    invariant every i, home in homes {
      home == if positions[..done].has(i) { path } else { (old homes)[i] }
    }

    invariant every folder: FolderPath {
      homes_under(homes, folder)
        == homes_under(old homes, folder)
          + if folder.size > 0 and folder.is_prefix_of(path) { done } else { 0 }
    }

    homes[position] = path
  }
}

// The folders around a large one are large too.
fn keep(edit kept: Set<FolderPath>, path: FolderPath) {
  claim every folder: FolderPath {
    kept.has(folder) == ((old kept).has(folder) or (folder.size > 0 and folder.is_prefix_of(path)))
  }

  for last in 0..path.size {
    invariant every folder: FolderPath {
      kept.has(folder)
        == ((old kept).has(folder) or (0 < folder.size <= last and folder.is_prefix_of(path)))
    }

    kept.add(path[..last + 1])
  }
}

// Maps each possible folder to the positions of the links that could go in it.
fn find_candidates(
  all_links: [Link],
  tags: Hierarchy,
  max_depth: Positive,
) -> Map<FolderPath, List<Size>> {
  claim every path, positions in result {
    positions.all_distinct(position => position)
      and every i in positions { i < all_links.size and fits(all_links[i], path, max_depth) }
  }

  var candidates = Map<FolderPath, List<Size>>()
  for position, link in all_links {
    invariant every path, positions in candidates {
      positions.all_distinct(i => i)
        and every i in positions { i < position and fits(all_links[i], path, max_depth) }
    }

    paths = possible_homes(link, tags, max_depth)
    for done, path in paths {
      invariant every other, positions in candidates {
        positions.all_distinct(i => i) and every i in positions {
          (i < position or (i == position and paths[..done].has(other)))
            and fits(all_links[i], other, max_depth)
        }
      }

      candidates.get_or_insert(path, []).push(position)
    }
  }

  candidates
}

// Returns a path to each of the link's tags, unless it would be too deep. A path leaves out any
// broader tag that the link doesn't have. So the parent of each path is in the result as well.
fn possible_homes(link: Link, tags: Hierarchy, max_depth: Positive) -> List<FolderPath> {
  claim every path in result { fits(link, path, max_depth) }
  claim result.all_distinct(path => path)

  var paths = List<FolderPath>()
  for tag in link.tags {
    invariant every path in paths { path.last() is some(name) and not _rest.has(name) }
    invariant paths.all_distinct(path => path)

    if not tags.has(tag) { continue }
    path = tags.lineage(tag).filter(name => link.tags.has(name))
    if path.size <= max_depth { paths.push(path) }
  }

  paths
}

// A key that sorts the best home first. The deepest keeps the most tags, and among those, the
// rarest tag says the most about a link.
fn preference(path: FolderPath, tags: Hierarchy) -> (Int, Size, FolderPath) {
  name = path.last() else panic("a possible home is named for a tag")
  (-path.size, tags.link_count(name), path)
}
