// Chooses each link's folder, once the hierarchy of tags is known.
part of filing

// Returns each link's folder.
fn choose_homes(all_links: [Link], tags: Hierarchy, rules: Rules) -> List<FolderPath> {
  claim result.size == all_links.size and has_no_tiny_folder(result, rules.min_links)
  claim every i, home in result {
    home.is_empty() or could_go_in(all_links[i], home, tags, rules.max_depth)
  }

  claim every path: FolderPath {
    positions = positions_for(all_links, all_links.size, path, tags, rules.max_depth)
    count_worse_off(positions, result, path, rules) < rules.min_links
  }

  candidates = find_candidates(all_links, tags, rules.max_depth)
  fill_folders(best_first(candidates.keys(), tags, rules), candidates, all_links.size, rules)
}

// The folders take turns in order of preference, so each comes before its parent. One that's kept
// takes all the links that are still waiting for it. A tiny one leaves them to their next choice,
// which is its parent unless they have a better one.
fn fill_folders(
  turns: [FolderPath],
  candidates: Map<FolderPath, List<Size>>,
  link_count: Size,
  rules: Rules,
) -> List<FolderPath> {
  proved require is_best_first(turns, rules)
    and every path in turns { path.size > 0 and candidates.has(path) }
  proved require every _, positions in candidates {
    positions.all_distinct(i => i) and every i in positions { i < link_count }
  }

  claim result.size == link_count and has_no_tiny_folder(result, rules.min_links)
  claim every i, home in result {
    home.is_empty() or (candidates.has(home) and candidates[home].has(i))
  }

  claim every path in turns {
    count_worse_off(candidates[path], result, path, rules) < rules.min_links
  }

  var kept = Set<FolderPath>(), homes = List.filled(link_count, FolderPath())
  for turn, path in turns {
    invariant homes.size == link_count
    invariant every i, home in homes {
      home.is_empty() or (candidates.has(home) and candidates[home].has(i))
    }

    invariant every home in homes {
      home.is_empty() or (turn > 0 and merit(home, rules) >= merit(turns[turn - 1], rules))
    }

    invariant every earlier in turns[..turn] {
      count_worse_off(candidates[earlier], homes, earlier, rules) < rules.min_links
    }

    invariant every folder in kept { homes_under(homes, folder) >= rules.min_links }
    invariant every folder in kept { has_lineage(kept, folder) }
    invariant every home in homes { has_lineage(kept, home) }

    waiting = candidates[path].filter(position => homes[position].is_empty())
    prove every home in homes { home.is_empty() or merit(home, rules) >= merit(path, rules) }
    prove count_worse_off(candidates[path], homes, path, rules) == waiting.size
    if waiting.size < rules.min_links and not kept.has(path) { continue }
    spec before = homes
    move_in(edit homes, waiting, path)
    prove count_worse_off(candidates[path], homes, path, rules) == 0
    prove every earlier in turns[..turn] {
      count_worse_off(candidates[earlier], homes, earlier, rules)
        <= count_worse_off(candidates[earlier], before, earlier, rules)
    } by {
      better_is_not_worse_off(candidates[earlier], before, homes, earlier, rules)
    }

    keep(edit kept, path)
  }

  homes
}

spec fn has_no_tiny_folder(homes: [FolderPath], min_links: Int) -> Bool {
  every home in homes {
    every depth in 1..=home.size { homes_under(homes, home[..depth]) >= min_links }
  }
}

spec fn is_best_first(paths: [FolderPath], rules: Rules) -> Bool {
  every i in 1..paths.size { merit(paths[i - 1], rules) >= merit(paths[i], rules) }
}

// How many of the links at `positions` have a home that's worse than `path`.
spec fn count_worse_off(
  positions: [Int],
  homes: [FolderPath],
  path: FolderPath,
  rules: Rules,
) -> Int {
  positions.count(i => homes.get(i) is some(home) and merit(home, rules) < merit(path, rules))
}

spec fn homes_under(homes: [FolderPath], folder: [Text]) -> Int {
  homes.count(home => folder.is_prefix_of(home))
}

// Whether `folders` has `path` and all the folders around it.
spec fn has_lineage(folders: Set<FolderPath>, path: FolderPath) -> Bool {
  every folder: FolderPath {
    if folder.size > 0 and folder.is_prefix_of(path) { folders.has(folder) }
  }
}

// Gives `path` to the links at `positions`, which have no home yet.
fn move_in(edit homes: List<FolderPath>, positions: [Size], path: FolderPath) {
  proved require positions.all_distinct(position => position)
  proved require every i in positions { i < homes.size and homes[i].is_empty() }
  claim homes.size == old homes.size
  claim every i, home in homes {
    home == if positions.has(i) { path } else { (old homes)[i] }
  }

  claim every folder: FolderPath {
    homes_under(homes, folder)
      == homes_under(old homes, folder)
        + if folder.size > 0 and folder.is_prefix_of(path) { positions.size } else { 0 }
  }

  for position in positions { homes[position] = path }
}

// The folders around a large one are large too.
fn keep(edit kept: Set<FolderPath>, path: FolderPath) {
  claim every folder: FolderPath {
    kept.has(folder) == ((old kept).has(folder) or (folder.size > 0 and folder.is_prefix_of(path)))
  }

  for last in 0..path.size { kept.add(path[..last + 1]) }
}

// The positions before `end` of the links that could go in `path`.
spec fn positions_for(
  all_links: [Link],
  end: Int,
  path: FolderPath,
  tags: Hierarchy,
  max_depth: Int,
) -> [Int] {
  claim result.all_distinct(i => i)
  claim every i in result {
    0 <= i < all_links.size and could_go_in(all_links[i], path, tags, max_depth)
  }

  range_list(0, end)
    .filter(i => all_links.get(i) is some(link) and could_go_in(link, path, tags, max_depth))
}

// Maps each possible folder to the positions of the links that could go in it.
fn find_candidates(
  all_links: [Link],
  tags: Hierarchy,
  max_depth: Positive,
) -> Map<FolderPath, List<Size>> {
  claim every _, positions in result { positions.size > 0 }
  claim every path: FolderPath {
    (result.get(path) else []) == positions_for(all_links, all_links.size, path, tags, max_depth)
  }

  var candidates = Map<FolderPath, List<Size>>()
  for position, link in all_links {
    invariant every _, positions in candidates { positions.size > 0 }
    invariant every path: FolderPath {
      (candidates.get(path) else []) == positions_for(all_links, position, path, tags, max_depth)
    }

    paths = possible_homes(link, tags, max_depth)
    for done, path in paths {
      invariant every _, positions in candidates { positions.size > 0 }
      invariant every other: FolderPath {
        (candidates.get(other) else [])
          == positions_for(all_links, position, other, tags, max_depth)
            + if paths[..done].has(other) { [position] } else { [] }
      }

      candidates.get_or_insert(path, []).push(position)
    }
  }

  candidates
}

// Returns a path to each of the link's tags, unless it would be too deep. A path leaves out any
// outer tag that the link doesn't have, or that can't have a folder. So the parent of each path is
// in the result as well.
fn possible_homes(link: Link, tags: Hierarchy, max_depth: Positive) -> List<FolderPath> {
  claim every path: FolderPath { result.has(path) == could_go_in(link, path, tags, max_depth) }
  claim result.all_distinct(path => path)

  var paths = List<FolderPath>()
  for tag in link.tags {
    invariant every path: FolderPath {
      paths.has(path)
        == (could_go_in(link, path, tags, max_depth)
          and path.last() is some(name)
          and not _rest.has(name))
    }

    invariant paths.all_distinct(path => path)

    if not tags.has(tag) { continue }
    path = tags.nesting.lineage(tag).filter(name => link.tags.has(name) and tags.has(name))
    if path.size <= max_depth { paths.push(path) }
  }

  paths
}

// Sorts possible homes. The deepest keeps the most tags, and among those, the rarest tag says the
// most about a link. A weak tag's folder is at the top, so it comes after all the others.
fn best_first(paths: [FolderPath], tags: Hierarchy, rules: Rules) -> List<FolderPath> {
  claim is_best_first(result, rules)
  claim every path: FolderPath { result.has(path) == paths.has(path) }

  ranked = paths.map(path => {
    name = path.last() else panic("a possible home is named for a tag")
    (-path.size, rules.hinted.weak.has(name), tags.link_count(name), path)
  })

  ranked.sorted().map(((_, _, _, path)) => path)
}
