part of filing

proof fn held_back_by_position(
  collection: [FiledLink],
  all_links: [Link],
  homes: [FolderPath],
  path: FolderPath,
  tags: Hierarchy,
  max_depth: Int,
) {
  require collection.size == all_links.size == homes.size
  require every i, filed in collection {
    identical(filed.link, all_links[i]) and filed.folder == homes[i]
  }

  claim count_held_back(collection, path, tags, max_depth)
    == count_above(positions_for(all_links, all_links.size, path, tags, max_depth), homes, path)
}

proof fn leftovers_under(tags: Hierarchy, collection: [FiledLink], rules: Rules, tag: Text) {
  require is_hierarchy_of(tags, links_of(collection), rules),
    follows_hierarchy(collection, tags, rules)
  claim count_unsorted(collection, tag, rules) < rules.min_links

  all_links = links_of(collection)
  if tags.has(tag) {
    // No broader tag is on such a link, so it could go in a folder for `tag` at the top.
    prove every filed in collection {
      if is_most_used(tag, filed.link, all_links, rules) {
        could_go_in(filed.link, [tag], tags, rules.max_depth)
      }
    } by {
      prove every outer in tags.nesting.ancestors(tag) { not filed.link.tags.has(outer) }
    }

    prove count_unsorted(collection, tag, rules)
      <= count_held_back(collection, [tag], tags, rules.max_depth)
  } else if rules.ignores(tag) {
    prove count_unsorted(collection, tag, rules) == 0
  } else {
    prove hierarchy.count_tagged(all_links, tag)
      == collection.count(filed => filed.link.tags.has(tag))
    prove count_unsorted(collection, tag, rules)
      <= collection.count(filed => filed.link.tags.has(tag))
  }
}

proof fn deeper_is_not_above(
  positions: [Int],
  before: [FolderPath],
  after: [FolderPath],
  path: FolderPath,
) {
  require before.size == after.size, every i, home in before { home.size <= after[i].size }
  claim count_above(positions, after, path) <= count_above(positions, before, path)
}
