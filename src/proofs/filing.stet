part of filing

import /src/forest { Forest }

proof fn held_back_by_position(
  collection: [FiledLink],
  all_links: [Link],
  homes: [FolderPath],
  path: FolderPath,
  tags: Hierarchy,
  rules: Rules,
) {
  require collection.size == all_links.size == homes.size
  require every i, filed in collection {
    identical(filed.link, all_links[i]) and filed.folder == homes[i]
  }

  claim count_held_back(collection, path, tags, rules) == count_worse_off(
    positions_for(all_links, all_links.size, path, tags, rules.max_depth),
    homes,
    path,
    rules,
  )
}

proof fn leftovers_under(tags: Hierarchy, collection: [FiledLink], rules: Rules, tag: Text) {
  require is_hierarchy_of(tags, links_of(collection), rules),
    follows_hierarchy(collection, tags, rules)
  require nests_in_more_used(rules.hinted.nesting, links_of(collection))
  claim count_unsorted(collection, tag, rules) < rules.min_links

  all_links = links_of(collection)
  if tags.has(tag) {
    inferred_parents_are_more_used(tags, all_links, rules)
    ancestors_are_more_used(tags.nesting, all_links, tag)

    // No broader tag is on such a link, so it could go in a folder for `tag` at the top.
    prove every filed in collection {
      if is_most_used(tag, filed.link, all_links, rules) {
        could_go_in(filed.link, [tag], tags, rules.max_depth)
      }
    } by {
      prove every outer in tags.nesting.ancestors(tag) { not filed.link.tags.has(outer) }
    }

    prove merit([tag], rules) > 0
    prove every filed in collection {
      if filed.folder.is_empty() { merit(filed.folder, rules) == 0 }
    }

    prove count_unsorted(collection, tag, rules) <= count_held_back(collection, [tag], tags, rules)
  } else if rules.ignores(tag) {
    prove count_unsorted(collection, tag, rules) == 0
  } else {
    prove hierarchy.count_tagged(all_links, tag)
      == collection.count(filed => filed.link.tags.has(tag))
    prove count_unsorted(collection, tag, rules)
      <= collection.count(filed => filed.link.tags.has(tag))
  }
}

proof fn better_is_not_worse_off(
  positions: [Int],
  before: [FolderPath],
  after: [FolderPath],
  path: FolderPath,
  rules: Rules,
) {
  require before.size == after.size,
    every i, home in before { merit(home, rules) <= merit(after[i], rules) }
  claim count_worse_off(positions, after, path, rules)
    <= count_worse_off(positions, before, path, rules)
}

proof fn inferred_parents_are_more_used(tags: Hierarchy, all_links: [Link], rules: Rules) {
  require is_hierarchy_of(tags, all_links, rules),
    nests_in_more_used(rules.hinted.nesting, all_links)
  claim nests_in_more_used(tags.nesting, all_links)
}

proof fn ancestors_are_more_used(nesting: Forest, all_links: [Link], tag: Text) {
  require nests_in_more_used(nesting, all_links)
  decreases nesting.ancestors(tag).size
  claim every outer in nesting.ancestors(tag) {
    hierarchy.count_tagged(all_links, outer) > hierarchy.count_tagged(all_links, tag)
  }

  if nesting.parent(tag) is some(parent) { ancestors_are_more_used(nesting, all_links, parent) }
}

proof fn possible_home_obeys(
  link: Link,
  path: FolderPath,
  tags: Hierarchy,
  all_links: [Link],
  rules: Rules,
) {
  require is_hierarchy_of(tags, all_links, rules)
  require path.is_empty() or could_go_in(link, path, tags, rules.max_depth)
  claim obeys_hints(link, path, all_links, rules)

  if path.last() is some(tag) { path_obeys(link, tag, tags, all_links, rules) }
}

spec fn path_above(link: Link, tag: Text, tags: Hierarchy) -> [Text] {
  tags.nesting.ancestors(tag).filter(name => link.tags.has(name) and tags.has(name))
}

proof fn path_obeys(link: Link, tag: Text, tags: Hierarchy, all_links: [Link], rules: Rules) {
  require is_hierarchy_of(tags, all_links, rules)
  decreases tags.nesting.ancestors(tag).size
  claim every outer in path_above(link, tag, tags) { not rules.hinted.weak.has(outer) }
  claim obeys_hints(link, path_above(link, tag, tags) + [tag], all_links, rules)

  if tags.nesting.parent(tag) is some(parent) {
    path_obeys(link, parent, tags, all_links, rules)
    prove not rules.hinted.weak.has(parent)
    prove path_above(link, tag, tags)
      == path_above(link, parent, tags)
        + if link.tags.has(parent) and tags.has(parent) { [parent] } else { [] }
    prove obeys_hints(link, path_above(link, tag, tags), all_links, rules)
  }
}
