// Lists the tags that the folders no longer express.
import csv
import unicode
import ./filing { FiledLink }

// A tag that the link at `position` in the collection had, and that its folder's path lacks.
pub data LostTag { tag: Text, position: Size }

pub fn lost_tags(collection: [FiledLink]) -> List<LostTag> {
  // Every tag of a link is either in its path or reported.
  claim every position, filed in collection {
    every tag in filed.link.tags {
      filed.folder.has(tag) or result.has(LostTag { tag, position })
    }
  }

  // Nothing else is reported.
  claim every lost in result { is_lost(lost, collection) }

  // And none is reported twice.
  claim result.all_distinct(lost => lost)

  var all_lost = List<LostTag>()
  for position, filed in collection {
    for tag in filed.link.tags {
      invariant all_lost.all_distinct(lost => lost) and every lost in all_lost {
        lost.position < position or (lost.position == position and not _rest.has(lost.tag))
      }

      if not filed.folder.has(tag) { all_lost.push(LostTag { tag, position }) }
    }
  }

  all_lost
}

spec fn is_lost(lost: LostTag, collection: [FiledLink]) -> Bool {
  collection.get(lost.position) is some(filed)
    and filed.link.tags.has(lost.tag)
    and not filed.folder.has(lost.tag)
}

// Returns a CSV file with a row for each lost tag of each link, in order of tag.
pub fn write(collection: [FiledLink], unsorted_name: Str) -> Text {
  // The file has a row for each lost tag, just once, and no others.
  claim any to_csv(listed, links, name) returned text {
    text == result
      and is_permutation(listed, lost_tags(collection))
      and identical(links, collection)
      and name == unsorted_name
  }

  to_csv(
    lost_tags(collection).sorted_by(lost => unicode.name_key(lost.tag)),
    collection,
    unsorted_name,
  )
}

fn to_csv(listed: [LostTag], collection: [FiledLink], unsorted_name: Str) -> Text {
  // After the header, the file has each row in turn, and no other row.
  claim result == header + listed.flat_map(lost => row_for(lost, collection, unsorted_name))

  var rows: Text = header
  for lost in listed {
    filed = collection[lost.position]
    folder: Text = if filed.folder.is_empty() { unsorted_name } else { filed.folder.join(" > ") }
    rows.add(csv_row(lost.tag, folder, filed.link.address, filed.link.title))
  }

  rows
}

const header = "tag,folder,address,title\n"

spec fn row_for(lost: LostTag, collection: [FiledLink], unsorted_name: Str) -> [u8] {
  filed = collection.get(lost.position) else return []
  folder: Text = if filed.folder.is_empty() { unsorted_name } else { filed.folder.join(" > ") }
  csv_row(lost.tag, folder, filed.link.address, filed.link.title)
}

// Titles and addresses come from other people's pages, so a spreadsheet mustn't run them as
// formulas. But the marks that prevent that would break an address such as /@40.7,-74.0,15z, so it
// only gets them if it may need them.
fn csv_row(tag: Str, folder: Str, address: Str, title: Str) -> Text {
  names = csv_cells(csv.Writer.for_people(','), [tag, folder])
  address_writer = if is_inert(address) {
    csv.Writer.for_programs(',')
  } else {
    csv.Writer.for_people(',')
  }

  title_cell = if title == "" { "" } else { csv_cells(csv.Writer.for_people(','), [title]) }
  "{names},{csv_cells(address_writer, [address])},{title_cell}\n"
}

// Whether no formula can start in `address`, even in a spreadsheet that splits rows at semicolons.
fn is_inert(address: Str) -> Bool {
  address.split(';').all(part => part.is_empty() or part[0].is_letter() or part[0].is_digit())
}

// Writer.write_row would put quotes around every cell of a row that has a formula.
fn csv_cells(take writer: csv.Writer, cells: [Text]) -> Text {
  for cell in cells { writer.write_cell(cell) }
  writer.take_text().trim_suffix("\r\n")
}
