// The proof that the key shows in a reply only as the sender's cookie or a marker's seal. Anyone
// who learned it could withdraw every world. The server never calls these.
part of browser

type Outcome = replied(Reply) | refused(Refusal) | rejected(Rejection)

// With another key, a query gets the same reply but for the seal, if its marker is judged alike.
pub fn pages_hide_key(browser: Browser, other: Sealer, search: Search, size: Size, now: Now) -> Bool
    fails nothing {
  claim result

  if search.marker is some(marker)
      and browser.sealer.accepts_marker(marker, search.terms)
        != other.accepts_marker(marker, search.terms) {
    return true
  }

  twin = Browser { ..browser, sealer: other }
  unsealed_reply(browser, search, size, now) == unsealed_reply(twin, search, size, now)
}

fn unsealed_reply(browser: Browser, search: Search, size: Size, now: Now) -> Outcome {
  reply = browser.search(search, size, now) catch refusal { return :refused(refusal) }
  :page(matches, some(marker)) = reply else return :replied(reply)
  :replied(:page(matches, seals.Marker { ..marker, seal: 0 }))
}

// With another key, a host that has shown its cookie gets the same reply, and leaves the same list.
pub fn changes_hide_key(
  take browser: Browser,
  other: Sealer,
  host: Endpoint,
  sequence: u64,
  change: Change,
  now: Now,
) -> ProofOnly<Bool> fails nothing {
  claim result

  var twin = Browser { ..copy browser, sealer: other }
  outcome = host_outcome(edit browser, host, sequence, change, now)
  twins = host_outcome(edit twin, host, sequence, change, now)
  proof_only(outcome == twins and identical(twin, Browser { ..browser, sealer: other }))
}

fn host_outcome(
  edit browser: Browser,
  host: Endpoint,
  sequence: u64,
  change: Change,
  now: Now,
) -> Outcome {
  :replied(browser.apply(host, sequence, change, now) catch failure {
    return match failure {
      Refusal(why) => :refused(why)
      Rejection(why) => :rejected(why)
    }
  })
}
