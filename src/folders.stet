// The tree of folders, in the order in which it's shown.
import unicode
import ./filing { FiledLink }
import ./links { Link }

pub data Folder { subfolders: Map<Text, Folder> = Map(), links: List<Link> = [] }

// Returns "Unsorted", with a number if a tag's folder at the top already has that name.
pub fn unsorted_name(collection: [FiledLink]) -> Text {
  top_names = Set.of(collection.filter_map(filed => filed.folder.first().map(name => "{name}")))
  taken = Set.of(top_names.map(name => unicode.name_key(name)))
  var name = "Unsorted", number = 1
  while taken.has(unicode.name_key(name)) {
    number += 1
    name = "Unsorted {number}"
  }

  name
}

// Returns the top of the tree, which holds only folders. They're in order of name, with the
// unsorted folder last, and each one's links are oldest first.
pub fn build(take collection: List<FiledLink>) -> Folder {
  name = unsorted_name(collection)
  var top = Folder {}, unsorted = Folder {}
  for filed in take collection {
    if filed.folder.is_empty() {
      unsorted.links.push(filed.link)
    } else {
      top.add(filed.folder, filed.link)
    }
  }

  top.sort()
  unsorted.sort()
  if not unsorted.links.is_empty() { top.subfolders[name] = unsorted }
  top
}

fn Folder.add(edit self, path: [Text], take link: Link) {
  name = path.first() else return @links.push(link)
  @subfolders.get_or_insert(name, Folder {}).add(path[1..], link)
}

fn Folder.sort(edit self) {
  @links.sort_by(link => (link.saved is none, link.saved else Moment.epoch()))

  var named = replace(edit @subfolders, Map()).into_list()
  named.sort_by(((name, _)) => unicode.name_key(name))
  for edit entry in named { entry.1.sort() }
  @subfolders = Map.of_pairs(named)
}

// Counts the links in this folder and all those inside it.
pub fn Folder.link_count(self) -> Int {
  @links.size + @subfolders.map((_, folder) => folder.link_count()).sum()
}

// Lists the folders inside this one, each on a line with its count of links.
pub fn Folder.outline(self, indent: Str = "") -> Text {
  @subfolders
    .map((name, folder) => {
      "{indent}{name} ({folder.link_count()})\n{folder.outline("{indent}  ")}"
    })
    .join("")
}
