// Takes the tracking parameters, such as utm_source, off web addresses.
import ./addresses
import ./links { Bookmark }

const click_ids: List<Text> = ["fbclid", "gclid", "msclkid"]

// This has to come before repeats are merged, since cleaning can make two addresses the same.
pub fn clean_all(edit bookmarks: [Bookmark]) {
  for edit bookmark in bookmarks {
    bookmark.address = clean(bookmark.address)

    // The address may now end in a space, which a browser would drop.
    bookmark.key = addresses.key(addresses.tidy(bookmark.address))
  }
}

// Returns `address` without its tracking parameters.
pub fn clean(address: Str) -> Text {
  if not is_web(address) { return address }

  (page, fragment) = address.cut('#')
  (start, some(query)) = page.cut('?') else return address
  parameters = query.split('&').list()
  kept = parameters.filter(parameter => not is_tracking(parameter))
  if kept.size == parameters.size { return address }

  new_query = kept.join("&")
  new_page: Text = if new_query.is_empty() { start } else { "{start}?{new_query}" }
  if fragment is some(text) { "{new_page}#{text}" } else { new_page }
}

fn is_web(address: Str) -> Bool {
  address.starts_with_no_case_ascii("http://") or address.starts_with_no_case_ascii("https://")
}

fn is_tracking(parameter: Str) -> Bool {
  name = parameter.cut('=').0
  name.starts_with_no_case_ascii("utm_") or click_ids.any(id => name.equals_no_case_ascii(id))
}
