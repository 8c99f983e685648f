// The lemmas behind the claim on `clean`.
part of tracking

// An address that's put together from the parts that were kept comes apart into just those.
proof fn rebuilding_cleans(address: [u8], kept: [[u8]], new_page: [u8]) {
  require has_tracking(address)
  require kept == parameters_of(address).filter(parameter => not tracks(parameter))
  require new_page
    == before_query(address) + if kept.join("&").is_empty() { [] } else { ['?'] + kept.join("&") }
  claim is_cleaned(
    if fragment_of(address) is some(text) { new_page + ['#'] + text } else { new_page },
    address,
  )

  page = address.cut('#').0
  start = page.cut('?').0
  query = page.cut('?').1 else ""
  cut_is(address, '#')
  cut_is(page, '?')
  parts_lack_marks(query)
  query_reads_back(kept)
  cut_join(start, '?', kept.join("&"))
  cut_join(new_page, '#', fragment_of(address) else "")
}

proof fn parts_lack_marks(query: [u8]) {
  require not query.has('#')
  claim every part in query.parts('&') { not part.has('&') and not part.has('#') }
  decreases query.size

  end = query.find_or_end('&')
  if end < query.size { parts_lack_marks(query[end + 1..]) }
}

// Joining parameters makes no new ones, and starts no fragment.
proof fn query_reads_back(parameters: [[u8]]) {
  require every parameter in parameters { not parameter.has('&') and not parameter.has('#') }
  claim not parameters.join("&").has('#')
  claim parameters.is_empty() or parameters.join("&").parts('&') == parameters
  claim parameters.join("&").is_empty()
    == (parameters.is_empty() or (parameters.size == 1 and parameters[0].is_empty()))
  decreases parameters.size

  if parameters.last() is some(last) {
    rest = parameters[..parameters.size - 1]
    query_reads_back(rest)
  }
}
