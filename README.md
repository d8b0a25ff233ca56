# Survival World Browser

A UDP server list for a survival game. Hosts announce their population, season, mods and reset schedule. A player asks for worlds with room for a party, and gets a packet of matches with a marker for the next one. The server keeps no session for any player, calculates recurring resets in each host's time zone, and puts hosts whose populations jump implausibly last.

PROTOCOL.md has the packets, and NOTES.md has the rules and the open questions.

## Run it

    stet build
    tmp/main --listen 127.0.0.1:27900

In another terminal, with the Python demo client:

    demo/client.py 127.0.0.1:27900 announce Norrland 12 40 --port 7777 --season winter --mods 3 8 --reset 2027-01-07T19:00 --every 14
    demo/client.py 127.0.0.1:27900 announce Gotland 38 40 --port 7778
    demo/client.py 127.0.0.1:27900 find 4 --seasons winter spring

That finds Norrland, since Gotland has no room for four. Add `--days 15` and it finds nothing, since Norrland resets before then.

`--max-worlds` (100,000) and `--max-worlds-per-site` (500 for an IPv4 address or an IPv6 /48) limit the list. When it was full, it took about 30 MB, or 135 MB with the largest worlds, and the costliest pages tried took 0.3 ms. Nothing is saved: after a restart the list fills again as hosts announce. SIGTERM stops it.

## How paging works without sessions

Every world has a serial number, and the server remembers when it was demoted. A marker holds the time when the search began and the place that it has reached, under a seal. Each page ranks the worlds as they stood at that time, so no world moves during a search, though its population and its reset are always the latest.

## What's proved

- A world that keeps matching is in the pages of a finished search exactly once, whatever is announced, withdrawn, demoted or forgotten between them (src/exactly_once.stet). Each page with room for the largest world moves the search forward, and it's tested that the smallest query leaves that room. Carrying the search's place through a marker's bytes is only tested.
- Every result has room for the party, by its host's latest accepted announcement, and has the seasons and mods that were asked for.
- No result's next reset is before the requested date. Calculating that reset from a schedule is only tested.
- Worlds that were demoted when a search began come after all the others. Deciding whom to demote is only tested.
- The server sends nothing but replies to the latest datagram's sender, and none is larger than that datagram. Pages are proved to fit, and the size of every reply is also checked before it's sent.
- The list changes only on a request whose cookie was accepted for its sender, so a query changes nothing in it. An announcement or a withdrawal alters no other host's listing. That cookies and markers can't be forged rests on SipHash.
- No index, conversion or sum in the server's own code can fail, apart from adding one to a counter, which is checked at run time. So are three stated assumptions, each a `panic`. The libraries aren't covered.

## What's only tested

The proofs are about decoded values, so the packets' layout is tested, with a separate client and with damaged requests. Reset dates are compared with a walk through the calendar, jumps with a comparison of every pair of announcements, and whole searches with a model. Overtaken announcements, each site's quota, the rate limit, restarts and shutdown have example tests, and test/full_list.py pages through 100,000 worlds on the built server.
