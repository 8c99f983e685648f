// Notices that an HTML export is cut short, by the tags that it leaves open. Converting the first
// half of a download would lose the other half without a word.
import ./html_tags { Mark }

// How a file keeps its entries. Most exports have one <DL> around them all, but Safari's has only
// its folders' lists, and Pocket's has no <DL>.
type Shape = unknown | loose_entries | folder_lists | outer_list

table next_shape(shape: Shape, mark: Mark) -> Shape {
  :unknown       | :list => :outer_list
  :unknown       | :term => :loose_entries
  :loose_entries | :list => :folder_lists
  _              | _     => shape
}

// What a file has opened and not yet closed, leaving aside the markup in its titles and notes.
pub type OpenTags { shape: Shape = :unknown, lists: Int = 0, item_lists: Int = 0, has_page: Bool }

pub fn OpenTags.new(starts_as_page: Bool) -> OpenTags { OpenTags { has_page: starts_as_page } }

// Takes account of the file's next tag.
pub fn OpenTags.add(edit self, mark: Mark) {
  @shape = next_shape(@shape, mark)
  match mark {
    :list => @lists += 1
    :list_end => @lists -= 1
    :item_list => @item_lists += 1
    :item_list_end => @item_lists -= 1
    :page_end => @has_page = false

    // A note that ends with a stray </dl> seems to close a list. This shows that one is open.
    :term if @shape is :outer_list => @lists = max(@lists, 1)
    else => {}
  }
}

// Whether the file has had any <DL>, open or closed.
pub fn OpenTags.has_seen_list(self) -> Bool { @shape is :folder_lists | :outer_list }

// Describes what shows that the file is cut short, if it ends here. A <ul> only matters if there's
// no <DL> to go by, and <html> if there's no <DL> around everything.
pub fn OpenTags.unclosed(self) -> Str? {
  if @lists > 0 { return "a <DL> list" }
  if @item_lists > 0 and not @has_seen_list() { return "a <ul> or <ol> list" }
  if @has_page and @shape is not :outer_list { return "its <html> tag" }
  none
}
