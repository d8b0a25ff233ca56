# Survival World Browser

A UDP server list for a survival game. Hosts announce their population, season, mods and reset schedule. A player asks for worlds with room for a party, and gets a packet of matches with a marker for the next one. The server keeps no session for any player, calculates recurring resets in each host's time zone, and puts hosts whose populations jump implausibly last.

PROTOCOL.md has the packets, and NOTES.md has the rules and the open questions.

## Run it

    stet build
    tmp/main --listen 127.0.0.1:27900

In another terminal, with the Python demo client:

    demo/client.py 127.0.0.1:27900 announce Norrland 12 40 --port 7777 --season winter --mods 3 8 --reset 2027-01-07T19:00 --every 14
    demo/client.py 127.0.0.1:27900 announce Gotland 38 40 --port 7778
    demo/client.py 127.0.0.1:27900 find 4 --seasons winter spring

That finds Norrland, since Gotland has no room for four. Add `--days 15` and it finds nothing, since Norrland resets before then.

`--max-worlds` (100,000) and `--max-worlds-per-site` (500 for an IPv4 address or an IPv6 /48) limit the list. When it was full, it took about 45 MB, or 150 MB with the largest worlds. The costliest pages tried took about 0.5 ms, so some 2,000 of those a second keep the server busy. Nothing is saved: after a restart the list fills again as hosts announce. SIGTERM stops it.

## How paging works without sessions

Every world has a serial number, and the server remembers when it was demoted. A marker holds the time when the search began and the place that it has reached, under a seal. Each page ranks the worlds as they stood at that time, so no world moves during a search, though its population and its reset are always the latest.

## What it doesn't prevent

- The list can't tell who's honest. A world has a grace around a reset that it announced in time, but a crash, or a rush after a restart with no reset, can still demote it. A liar who keeps announcing new resets can stay in a grace.
- Anyone who can receive at their address may host, without an account. So a demoted host can start afresh on another port, at the back of the honest worlds, and anyone with 200 addresses can fill the list.
- Each site's queries are limited, but there's no limit for the whole server, and a flood from many sites can crowd out hosts' datagrams. Only a real address can make the server search, so block those at the firewall.

## What's proved

The claims on `Browser.answer` and `Browser.handle`, in src/browser.stet, follow a request from its bytes to those of its reply. `stet prove --list-claims` lists them all.

**Paging**
- No world appears twice in a search, and one that matches at every page is in a finished search exactly once. That holds whatever datagrams anyone sends between the pages, and if replies are lost or the player is challenged. src/exactly_once.stet plays a player against the server's own `Browser`, for the hour that a search may last. The player has to send the same query with the latest marker.
- A marker always fits in a datagram with its query, reads back as it was written, and is accepted until that hour is up. Each page moves the search forward. That a search ends is only tested.
- Worlds that were demoted when a search began come after all the others.

**Results**
- Every result has room for the party, by its host's latest accepted announcement, and has the seasons and mods that were asked for. A valid, padded query gets its page unless its cookie or its marker is bad, or the rate limiter refuses it.
- No result's next reset is before the requested date. That reset is from the schedule and zone that the host announced, its date follows PROTOCOL.md's table, and no earlier one that's still to come is passed over. That holds even if the server's calendar has been moved since the announcement. It assumes that no zone is a day behind UTC, and that the calendar shows 1970 or later. Turning a local date and time into a moment is only tested.

**Hosts**
- An accepted announcement shows the world as it was announced, for three minutes. A withdrawal hides it. A listing is only forgotten after 63 minutes of silence.
- For three minutes after either, no message with a lower sequence is accepted for that world, whatever else arrives. The one exception is the withdrawal of an unlisted world when a quota is used up. A world's first accepted announcement is believed, even after a withdrawal.
- A world is demoted for 30 minutes by every jump outside a grace, as PROTOCOL.md defines them, and by nothing else. Exactly when it has a grace is proved for a calendar that hasn't been set back since the world was listed. For any calendar, it only has one around a reset that it gave ten minutes ahead.
- A message that was read, and has a good cookie, is accepted unless it was overtaken, names an unknown zone, or is for a new world when a quota is used up. Neither the list nor a site ever has more worlds than its quota, counting the remembered withdrawals of unlisted ones.
- A datagram can list, change or withdraw only the world at its sender's address, and only with that address's cookie. A query changes nothing in the list.
- A request that was read, and lacks a good cookie, gets a challenge, searches nothing and costs its site nothing. Each search is charged to the sender's site, whatever its port. The rate and the burst are only tested.

**Packets**
- Every field that's read from a request is the one that PROTOCOL.md puts there, and every reply is laid out as it says. src/layout.stet is that page, written for the prover.
- The server sends nothing but replies to the latest datagram's sender, and none is larger than that datagram. All but refusals are proved to fit, and a refusal's size is checked before it's sent.
- The key is random. Once a request's cookie or marker has been judged, the key affects only a new marker's seal, or the cookie in a challenge, which is the sender's own (src/secrecy.stet). Each cookie and seal is a whole SipHash under that key. That they can't be forged rests on SipHash, and timing isn't covered.

No index, conversion or sum in the server's own code can fail, apart from adding one to a counter, which is checked at run time. So are four stated assumptions, each a `panic`. The libraries' own claims are assumed, and their code isn't covered. The claims about paging and jumps are for an uptime of up to 1,000 years.

## What's only tested

- That a valid announcement or withdrawal is read, that a malformed request is refused, and which code a refusal has. A separate client sends those, with large values and with damage.
- That main hands `Browser` the bytes that arrived, the right times and the quotas from its flags, and sends each reply. Restarts and shutdown are tested too.
- That a cookie expires, that a seal covers every bit of its marker, and that stale listings and withdrawals are swept away in time to free their share of the quotas.
- That worlds come in the order of their first accepted announcements.
- That the work for one page is limited.
- That no zone in the tz database is a day behind UTC, on four days of each year from 1971 to 2040.

Beside the proofs, reset dates are compared with a walk through the calendar, jumps and graces with a model that keeps every announcement, and whole searches with a model. test/full_list.py pages through 100,000 worlds on the built server.
