// Lists the tags that the folders no longer express.
import csv
import unicode
import ./filing { FiledLink }

// A tag that the link at `position` in the collection had, and that its folder's path lacks.
pub data LostTag { tag: Text, position: Size }

pub fn lost_tags(collection: [FiledLink]) -> List<LostTag> {
  // Every tag of a link is either in its path or reported.
  claim every position, filed in collection {
    every tag in filed.link.tags {
      filed.folder.has(tag) or result.has(LostTag { tag, position })
    }
  }

  // Nothing else is reported.
  claim every lost in result { is_lost(lost, collection) }

  // And none is reported twice.
  claim result.all_distinct(lost => lost)

  var all_lost = List<LostTag>()
  for position, filed in collection {
    for tag in filed.link.tags {
      invariant all_lost.all_distinct(lost => lost) and every lost in all_lost {
        lost.position < position or (lost.position == position and not _rest.has(lost.tag))
      }

      if not filed.folder.has(tag) { all_lost.push(LostTag { tag, position }) }
    }
  }

  all_lost
}

spec fn is_lost(lost: LostTag, collection: [FiledLink]) -> Bool {
  collection.get(lost.position) is some(filed)
    and filed.link.tags.has(lost.tag)
    and not filed.folder.has(lost.tag)
}

// Returns a CSV file with a row for each lost tag of each link, in order of tag.
pub fn write(collection: [FiledLink], unsorted_name: Str) -> Text {
  // The file has a row for each lost tag, just once, and no others.
  claim any to_csv(listed, links, name) returned text {
    text == result
      and is_permutation(listed, lost_tags(collection))
      and identical(links, collection)
      and name == unsorted_name
  }

  to_csv(
    lost_tags(collection).sorted_by(lost => unicode.name_key(lost.tag)),
    collection,
    unsorted_name,
  )
}

fn to_csv(listed: [LostTag], collection: [FiledLink], unsorted_name: Str) -> Text {
  // After the header, the CSV writer is given each row in turn, and no other row.
  claim add_row.calls.size == 1 + listed.size
  claim before add_row(_, cells) {
    written = add_row.calls.size
    if written == 0 {
      cells == header
    } else {
      listed.get(written - 1) is some(lost)
        and collection.get(lost.position) is some(filed)
        and describes(cells, lost.tag, filed, unsorted_name)
    }
  }

  claim csv.Writer.take_text.calls.size == 1 and csv.Writer.take_text returned result
  claim before csv.Writer.take_text(_) { add_row.calls.size == 1 + listed.size }

  // Titles come from other people's pages, so a spreadsheet mustn't run them as formulas.
  var rows = csv.Writer.for_people(',', line_ending: :lf)
  add_row(edit rows, header)
  for lost in listed {
    filed = collection[lost.position]
    folder: Text = if filed.folder.is_empty() { unsorted_name } else { filed.folder.join(" > ") }
    add_row(edit rows, [lost.tag, folder, filed.link.address, filed.link.title])
  }

  rows.take_text()
}

// Writer.write_row would put quotes around every cell of a row that has a formula.
fn add_row(edit rows: csv.Writer, cells: [Text]) {
  for cell in cells { rows.write_cell(cell) }
  rows.end_row()
}

const header: List<Text> = ["tag", "folder", "address", "title"]

spec fn describes(cells: [Text], tag: Str, filed: FiledLink, unsorted_name: Str) -> Bool {
  cells is [shown_tag, folder, address, title]
    and shown_tag == tag
    and address == filed.link.address
    and title == filed.link.title
    and if filed.folder.is_empty() {
      folder == unsorted_name
    } else {
      folder == filed.folder.join(" > ")
    }
}
