// Gives each link one home.
part homes, proofs/filing

import ./hierarchy { Hierarchy, Percent, nests_in_more_used }
import ./links { Bookmark, Link }
import ./placement { Placement }

pub type Positive = Int where it >= 1

// The tags here are spelled as the bookmarks' are, which `spelling.unify` sees to.
pub data Rules {
  max_depth: Positive,
  min_links: Positive,
  threshold: Percent,
  ignored_tags: List<Text> = [],
  hinted: Placement = Placement.empty(),
}

fn Rules.allows_folder(self, tag: Str, link_count: Size) -> Bool {
  claim result == (link_count >= @min_links and not @ignores(tag))

  link_count >= @min_links and not @ignored_tags.has(tag)
}

spec fn Rules.ignores(self, tag: Str) -> Bool {
  any ignored in @ignored_tags { ignored == tag }
}

// The names of a folder and those around it, from the top down. The unsorted folder's is empty.
pub type FolderPath = List<Text>

pub type FiledLink { pub readonly link: Link, pub readonly folder: FolderPath }
  // A link only sits under folders that are named for its own tags.
  claim every name in @folder { @link.tags.has(name) }

// Merges the repeated addresses, and chooses a folder for each.
pub fn organize(bookmarks: [Bookmark], rules: Rules) -> List<FiledLink> {
  // Each distinct address appears exactly once, with its earliest date and just its own tags.
  claim every bookmark in bookmarks {
    any filed in result { filed.link.key == bookmark.key }
  }

  claim every i in 0..result.size {
    every j in 0..i { result[i].link.key != result[j].link.key }
  }

  claim every filed in result { links.is_faithful(filed.link, bookmarks) }

  // No folder is too deep or tiny, and no links are kept out of a folder that they could fill.
  claim is_well_filed(result, rules)

  // No folder is named for an ignored tag.
  claim every filed in result {
    every name in filed.folder { not rules.ignored_tags.has(name) }
  }

  claim every filed in result {
    obeys_hints(filed.link, filed.folder, links_of(result), rules)
  }

  claim has_few_unsorted(result, rules)

  file_all(links.merge(bookmarks), rules)
}

fn file_all(all_links: [Link], rules: Rules) -> List<FiledLink> {
  claim result.size == all_links.size
    and every i, filed in result { identical(filed.link, all_links[i]) }
  claim is_well_filed(result, rules)
  claim every filed in result {
    obeys_hints(filed.link, filed.folder, links_of(result), rules)
  }

  claim has_few_unsorted(result, rules)

  tags = hierarchy.infer(
    all_links,
    rules.threshold,
    rules.hinted,
    (tag, count) => rules.allows_folder(tag, count),
  )
  homes = choose_homes(all_links, tags, rules)
  collection =
    List.filled_by(all_links.size, i => FiledLink { link: all_links[i], folder: homes[i] })
  prove identical(links_of(collection), all_links)
  prove every folder: FolderPath {
    count_under(collection, folder) == homes_under(homes, folder)
  }

  prove has_fair_sizes(collection, rules)
  prove is_hierarchy_of(tags, all_links, rules)
  prove every path: FolderPath {
    count_held_back(collection, path, tags, rules) < rules.min_links
  } by {
    held_back_by_position(collection, all_links, homes, path, tags, rules)
  }

  prove follows_hierarchy(collection, tags, rules)
  prove every filed in collection { obeys_hints(filed.link, filed.folder, all_links, rules) } by {
    possible_home_obeys(filed.link, filed.folder, tags, all_links, rules)
  }

  prove every tag: Text {
    if nests_in_more_used(rules.hinted.nesting, all_links) {
      count_unsorted(collection, tag, rules) < rules.min_links
    }
  } by {
    leftovers_under(tags, collection, rules, tag)
  }

  collection
}

// Whether the folders keep to the limits, and are the ones that the use of the tags calls for.
pub spec fn is_well_filed(collection: [FiledLink], rules: Rules) -> Bool {
  has_fair_sizes(collection, rules) and any tags: Hierarchy {
    is_hierarchy_of(tags, links_of(collection), rules)
      and follows_hierarchy(collection, tags, rules)
  }
}

spec fn links_of(collection: [FiledLink]) -> [Link] { collection.map(filed => filed.link) }

// No folder is too deep, and none is tiny.
spec fn has_fair_sizes(collection: [FiledLink], rules: Rules) -> Bool {
  every filed in collection {
    filed.folder.size <= rules.max_depth and every depth in 1..=filed.folder.size {
      count_under(collection, filed.folder[..depth]) >= rules.min_links
    }
  }
}

// How many links are in `folder`, or in the folders inside it.
pub spec fn count_under(collection: [FiledLink], folder: [Text]) -> Int {
  collection.count(filed => folder.is_prefix_of(filed.folder))
}

// The hierarchy has each tag that's used enough and isn't ignored, in its right place.
spec fn is_hierarchy_of(tags: Hierarchy, all_links: [Link], rules: Rules) -> Bool {
  tags.follows(all_links, rules.threshold, rules.hinted)
    and every tag: Text { tags.has(tag) == can_have_folder(tag, all_links, rules) }
}

spec fn can_have_folder(tag: Text, all_links: [Link], rules: Rules) -> Bool {
  hierarchy.count_tagged(all_links, tag) >= rules.min_links and not rules.ignores(tag)
}

// A top tag starts its path, and a weak one is the whole of it. A nested tag comes just after its
// hinted parent, if the link has that and it can have a folder.
spec fn obeys_hints(link: Link, path: [Text], all_links: [Link], rules: Rules) -> Bool {
  every i, tag in path {
    (if rules.hinted.top.has(tag) { i == 0 })
      and (if rules.hinted.weak.has(tag) { path.size == 1 })
      and if rules.hinted.nesting.parent(tag) is some(parent) {
        if link.tags.has(parent) and can_have_folder(parent, all_links, rules) {
          i > 0 and path[i - 1] == parent
        }
      }
  }
}

// Each link is in a folder that it could go in, or is unsorted. The links that could share a better
// folder than the ones they're in are too few to fill it.
spec fn follows_hierarchy(collection: [FiledLink], tags: Hierarchy, rules: Rules) -> Bool {
  (every filed in collection {
    filed.folder.is_empty() or could_go_in(filed.link, filed.folder, tags, rules.max_depth)
  })
    and every path: FolderPath {
      count_held_back(collection, path, tags, rules) < rules.min_links
    }
}

// Whether `path` leads to one of the link's tags, through just those outer tags that it has too,
// and that can have a folder.
spec fn could_go_in(link: Link, path: FolderPath, tags: Hierarchy, max_depth: Int) -> Bool {
  claim if result {
    0 < path.size <= max_depth and every name in path { link.tags.has(name) and tags.has(name) }
  }

  tag = path.last() else return false
  link.tags.has(tag)
    and tags.has(tag)
    and path.size <= max_depth
    and path
      == tags.nesting.ancestors(tag).filter(name => link.tags.has(name) and tags.has(name)) + [tag]
}

spec fn count_held_back(
  collection: [FiledLink],
  path: FolderPath,
  tags: Hierarchy,
  rules: Rules,
) -> Int {
  collection.count(
    filed => could_go_in(filed.link, path, tags, rules.max_depth)
      and merit(filed.folder, rules) < merit(path, rules)
  )
}

// A deeper folder is a better home, and a weak tag's is only better than the unsorted one.
spec fn merit(path: FolderPath, rules: Rules) -> Int {
  tag = path.last() else return 0
  2 * path.size - Int(rules.hinted.weak.has(tag))
}

// Links aren't dumped in the unsorted folder: too few of them to fill a folder share a main tag. A
// hint that nests a tag in a rarer one can split its links among folders that are all tiny.
spec fn has_few_unsorted(collection: [FiledLink], rules: Rules) -> Bool {
  if nests_in_more_used(rules.hinted.nesting, links_of(collection)) {
    every tag: Text { count_unsorted(collection, tag, rules) < rules.min_links }
  }
}

// How many unsorted links have `tag` as their most used tag, leaving ignored tags aside.
spec fn count_unsorted(collection: [FiledLink], tag: Text, rules: Rules) -> Int {
  collection.count(
    filed => filed.folder.is_empty() and is_most_used(tag, filed.link, links_of(collection), rules)
  )
}

spec fn is_most_used(tag: Text, link: Link, all_links: [Link], rules: Rules) -> Bool {
  link.tags.has(tag) and not rules.ignores(tag) and every other in link.tags {
    rules.ignores(other)
      or hierarchy.count_tagged(all_links, other) <= hierarchy.count_tagged(all_links, tag)
  }
}
