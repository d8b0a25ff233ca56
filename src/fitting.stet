// How many matches fit in a reply, and what becomes of one that's too large for any.
//
// A page takes its first match whatever its size, or the search could never get past it. One that's
// too large is thus alone on its page, and its description is cut until the page fits. That's done
// last, since a last page has no marker and so has more room.
import addr { Endpoint }
import ./answers
import ./paging { Match }
import ./seals { Marker }
import ./wire { empty_page_size, match_size, min_query_size }

// Without it, the start of a description could say the opposite of the whole.
const cut_mark: Str = "…"

// Whether a page with these matches takes another of this size.
pub fn admits(matches: [Match], bytes_left: Int, size: Int) -> Bool {
  size <= bytes_left or matches.is_empty()
}

// Makes the matches that a page admitted fit. Two or more already do.
pub fn fit(edit matches: List<Match>, marker: Marker?, request_size: Size) {
  require request_size >= min_query_size

  // No world is dropped or added.
  claim every address: Endpoint {
    matches.count(found => found.address == address)
      == (old matches).count(found => found.address == address)
  }

  if matches.size == 1 { cut_description(edit matches[0], marker, request_size) }
}

fn cut_description(edit found: Match, marker: Marker?, request_size: Size) {
  require request_size >= min_query_size

  claim found == (old found).described_as(found.world.description)
  claim empty_page_size(marker) + match_size(found) <= request_size
  claim answers.is_all_that_fits(
    found.world.description,
    old found.world.description,
    request_size - empty_page_size(marker) - match_size(found),
  )

  excess = empty_page_size(marker) + match_size(found) - request_size
  if excess <= 0 { return }
  whole = found.world.description
  found.world.description = whole.first_bytes(whole.size - excess - cut_mark.size) + cut_mark
}
