// Lists the tags that the folders no longer express.
import csv
import unicode
import ./filing { FiledLink }

// A tag that the link at `position` in the collection had, and that its folder's path lacks.
pub data LostTag { tag: Text, position: Size }

pub fn lost_tags(collection: [FiledLink]) -> List<LostTag> {
  // Every tag of a link is either in its path or reported.
  claim every position, filed in collection {
    every tag in filed.link.tags {
      filed.folder.has(tag) or result.has(LostTag { tag, position })
    }
  }

  // Nothing else is reported.
  claim every lost in result { is_lost(lost, collection) }

  var all_lost = List<LostTag>()
  for position, filed in collection {
    for tag in filed.link.tags {
      if not filed.folder.has(tag) { all_lost.push(LostTag { tag, position }) }
    }
  }

  all_lost
}

spec fn is_lost(lost: LostTag, collection: [FiledLink]) -> Bool {
  collection.get(lost.position) is some(filed)
    and filed.link.tags.has(lost.tag)
    and not filed.folder.has(lost.tag)
}

// Returns a CSV file with a row for each lost tag of each link, in order of tag.
pub fn write(collection: [FiledLink], unsorted_name: Str) -> Text {
  // Titles come from other people's pages, so a spreadsheet mustn't run them as formulas.
  var rows = csv.Writer.for_people(',', line_ending: :lf)
  rows.write_row(["tag", "folder", "address", "title"])
  for lost in lost_tags(collection).sorted_by(lost => unicode.name_key(lost.tag)) {
    filed = collection[lost.position]
    rows.write_cell(lost.tag)
    rows.write_cell(if filed.folder.is_empty() { unsorted_name } else { filed.folder.join(" > ") })
    rows.write_cell(filed.link.address)
    rows.write_cell(filed.link.title)
    rows.end_row()
  }

  rows.take_text()
}
