// Takes the tracking parameters, such as utm_source, off web addresses.
part proofs/tracking

import ./addresses
import ./links { Bookmark }

const click_ids: List<Text> = ["fbclid", "gclid", "msclkid"]

// This has to come before repeats are merged, since cleaning can make two addresses the same.
pub fn clean_all(edit bookmarks: [Bookmark]) {
  claim are_cleaned(bookmarks, old bookmarks)

  for edit bookmark in bookmarks {
    bookmark.address = clean(bookmark.address)

    // The address may now end in a space, which a browser would drop.
    bookmark.key = addresses.key(addresses.tidy(bookmark.address))
  }
}

// Whether each bookmark has its cleaned address and that address's key, and is otherwise as it was.
pub spec fn are_cleaned(after: [Bookmark], before: [Bookmark]) -> Bool {
  after.size == before.size and every i, bookmark in after {
    is_cleaned(bookmark.address, before[i].address)
      and bookmark.key == addresses.key(addresses.tidy(bookmark.address))
      and bookmark == Bookmark { ..before[i], address: bookmark.address, key: bookmark.key }
  }
}

// Returns `address` without its tracking parameters.
pub fn clean(address: Str) -> Text {
  claim is_cleaned(result, address)

  if not is_web(address) { return address }

  (page, fragment) = address.cut('#')
  (start, some(query)) = page.cut('?') else return address
  parameters = query.split('&').list()
  kept = parameters.filter(parameter => not is_tracking(parameter))
  if kept.size == parameters.size { return address }

  new_query = kept.join("&")
  new_page: Text = if new_query.is_empty() { start } else { "{start}?{new_query}" }
  proof rebuilding_cleans(address, kept, new_page)
  if fragment is some(text) { "{new_page}#{text}" } else { new_page }
}

fn is_web(address: Str) -> Bool {
  address.starts_with_no_case_ascii("http://") or address.starts_with_no_case_ascii("https://")
}

fn is_tracking(parameter: Str) -> Bool {
  claim result == tracks(parameter)

  name = parameter.cut('=').0
  name.starts_with_no_case_ascii("utm_") or click_ids.any(id => name.equals_no_case_ascii(id))
}

// Whether `after` has no tracking, and has all else that `before` had, as it was written.
pub spec fn is_cleaned(after: [u8], before: [u8]) -> Bool {
  kept = parameters_of(before).filter(parameter => not tracks(parameter))
  not has_tracking(after)
    and if has_tracking(before) {
      before_query(after) == before_query(before)
        and fragment_of(after) == fragment_of(before)
        // One empty parameter would leave a bare `?`, which goes too.
        and if kept.size == 1 and kept[0].is_empty() {
          parameters_of(after).is_empty()
        } else {
          parameters_of(after) == kept
        }
    } else {
      after == before
    }
}

pub spec fn has_tracking(address: [u8]) -> Bool {
  (address.starts_with_no_case_ascii("http://") or address.starts_with_no_case_ascii("https://"))
    and any parameter in parameters_of(address) { tracks(parameter) }
}

spec fn tracks(parameter: [u8]) -> Bool {
  name = parameter.cut('=').0
  name.starts_with_no_case_ascii("utm_")
    or name.equals_no_case_ascii("fbclid")
    or name.equals_no_case_ascii("gclid")
    or name.equals_no_case_ascii("msclkid")
}

spec fn before_query(address: [u8]) -> [u8] { address.cut('#').0.cut('?').0 }

// An address with no query has no parameters, and one that ends in a bare `?` has an empty one.
spec fn parameters_of(address: [u8]) -> List<List<u8>> {
  if address.cut('#').0.cut('?').1 is some(query) { query.parts('&') } else { [] }
}

spec fn fragment_of(address: [u8]) -> [u8]? { address.cut('#').1 }
