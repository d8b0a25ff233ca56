# Survival World Browser

A UDP server list for a survival game. Hosts announce their world's description, population, season, mods and reset schedule. A player asks for worlds with room for a party, with the liveliest or the most recently reset first if they like, and gets a packet of matches with a marker for the next one. The server keeps no session for any player, calculates recurring resets in each host's time zone, and puts hosts whose populations jump implausibly last.

PROTOCOL.md has the packets, and NOTES.md has the rules and the open questions.

## Run it

    stet build
    tmp/main --listen 127.0.0.1:27900

In another terminal, with the Python demo client:

    demo/client.py 127.0.0.1:27900 announce Norrland 12 40 --port 7777 --season winter --mods 3 8 --reset 2027-01-07T19:00 --every 14 --description "No raids before 18:00"
    demo/client.py 127.0.0.1:27900 announce Gotland 38 40 --port 7778
    demo/client.py 127.0.0.1:27900 find 4 --seasons winter spring

That finds Norrland, with its description on the next line. Gotland has no room for four. Add `--days 15` and it finds nothing, since Norrland resets before then.

    demo/client.py 127.0.0.1:27900 find 2 --order liveliest --least 10 --limit 1
    demo/client.py 127.0.0.1:27900 find 2 --order freshest --since 2027-01-01

The first finds Gotland, and stops there. The second finds Norrland, once its first reset has passed.

`--max-worlds` (100,000) and `--max-worlds-per-site` (500 for an IPv4 address or an IPv6 /48) limit the list. Nothing is saved: after a restart the list fills again as hosts announce. SIGTERM stops it.

## Measurements

These are for a full list of 100,000 worlds, on one core of a shared virtual machine. The times are the server's own, and typical: the same page sometimes took three times as long when the machine was busy.

| A page | Order 0 | Orders 1 and 2 |
|-|-|-|
| when most worlds match | 0.015 ms, as before there were orders | 0.25 ms, and about 1.2 ms for a search's last few |
| when no world has room | 0.5 ms, for 4 pages in all | 1.5 ms, for 1 page |
| when nearly all are ruled out by their two mods | 0.3 ms, for 10 pages | 1.2 ms, for 5 pages |
| of the largest worlds, against 340 mod ids | 0.2 ms | 0.8 ms |
| after the calendar has been set back | 0.55 ms | 1.8 ms |

So some 600 of the costliest pages a second keep the server busy. A page in order 1 or 2 looks at every world's rank, so it takes longer on a larger list. Order 0 passes over more worlds for each page than it used to: with no room anywhere, it took 20 pages of 0.1 ms.

The list takes about 96 MB at its peak, or 201 MB with the largest worlds. That's 54 MB more than before there were orders, however often hosts announce. It was measured with the uptime sped up 60 times, over nearly three hours of that, while every population kept changing and worlds came and went.

Those figures are from before there were descriptions. They add 2 MB, or 24 MB if every world has 200 bytes, and about 0.05 ms to a page when no world has room.

Once a minute, requests wait about 1 ms for a snapshot, or 20 ms if the calendar has just been moved. They also wait about 15 ms for a sweep that forgets a world, much as they did before.

## How paging works without sessions

Every world has a serial number, and the server remembers when it was demoted. A marker holds the time when the search began and the place that it has reached, under a seal. Once a minute, the server also takes a snapshot of every world's population and last reset, which all searches share, and it keeps each for 61 minutes. Each page ranks the worlds by the demotions and the snapshot from when its search began, so no world moves during a search, though its population and its resets are always the latest.

## What it doesn't prevent

- The list can't tell who's honest. A world has a grace around a reset that it announced in time, but a crash, or a rush after a restart with no reset, can still demote it. A liar who keeps announcing new resets can stay in a grace.
- A host can climb orders 1 and 2 by lying about its population or its resets. A first population is believed, so is one that rises slowly, and so is any date of a reset.
- Anyone who can receive at their address may host, without an account. So a demoted host can start afresh on another port, at the back of the honest worlds, and anyone with 200 addresses can fill the list.
- Each site's queries are limited, but there's no limit for the whole server, and a flood from many sites can crowd out hosts' datagrams. Only a real address can make the server search, so block those at the firewall.
- A query that's padded to under 1,372 bytes may get only the start of a description, for a world with over 212 mods. The demo client pads to 1,472.
- A quick page comes before a full first page. If the best-ranked worlds are ruled out only by their mods, and have two each, a page can pass over about 24,000 of them, or 12,000 in order 0. It's fewer if they have more mods, or the query names over 16. Beyond that the first page is short or empty, even if most worlds match, and the best matches come on the next ones.

## What's proved

The claims on `Browser.answer` and `Browser.handle`, in src/browser.stet, follow a request from its bytes to those of its reply. `stet prove --list-claims` lists them all.

**Paging**
- In every order, no world appears twice in a search, and one that matches at every page is in a finished search exactly once. That holds whatever datagrams anyone sends between the pages, and if replies are lost or the player is challenged. src/exactly_once.stet plays a player against the server's own `Browser`, for the hour that a search may last. The player has to send the same query with the latest marker.
- A marker always fits in a datagram with its query, reads back as it was written, and is accepted until that hour is up. Each page moves the search forward. That a search ends is only tested.
- A whole search is in order: worlds that were demoted when it began come after all the others, and each group goes by the population or the last reset in the search's snapshot, and then by serial number. A snapshot has each world's real values from when it was taken, a world that's listed later has its first ones, and neither changes during a search. A new one is taken before any request that finds the last a minute old.

**Results**
- Every result has room for the party, by its host's latest accepted announcement, and has the seasons and mods that were asked for. None has fewer players than were asked for, or lacks a last reset at or after the query's `since`. A valid, padded query gets its page unless its cookie or its marker is bad, or the rate limiter refuses it.
- No result's next reset is before the requested date. That reset is from the schedule and zone that the host announced, its date follows PROTOCOL.md's table, and no earlier one that's still to come is passed over. That holds even if the server's calendar has been moved since the announcement. It assumes that no zone is a day behind UTC, and that the calendar shows 1970 or later. Turning a local date and time into a moment is only tested.
- A result's last reset is the later of two: the latest in its current schedule that has passed, and the one that most recently came under an earlier announcement, if that has passed. Besides the above, it assumes that no zone leaps forward by more than a day. That those two stand for all the resets that PROTOCOL.md counts is only tested.
- A result's description is from its world's latest accepted announcement. It's whole, unless the world is alone on its page and the reply would still be larger than the query. It then keeps every whole character that fits. A query of 1,372 bytes or more always gets it whole.
- A description that's shown is UTF-8, even if it was cut, and has no character that Stet's library calls unsafe to print. That those are the control characters and direction marks is only tested, on a sample.

**Hosts**
- An accepted announcement shows the world as it was announced, for three minutes. A withdrawal hides it. A listing is only forgotten after 63 minutes of silence.
- For three minutes after either, no message with a lower sequence is accepted for that world, whatever else arrives. The one exception is the withdrawal of an unlisted world when a quota is used up. A world's first accepted announcement is believed, even after a withdrawal.
- A world is demoted for 30 minutes by every jump outside a grace, as PROTOCOL.md defines them, and by nothing else. Exactly when it has a grace is proved for a calendar that hasn't been set back since the world was listed. For any calendar, it only has one around a reset that it gave ten minutes ahead.
- A message that was read, and has a good cookie, is accepted unless it was overtaken, names an unknown zone, or is for a new world when a quota is used up. Neither the list nor a site ever has more worlds than its quota, counting the remembered withdrawals of unlisted ones.
- A datagram can list, change or withdraw only the world at its sender's address, and only with that address's cookie. A query changes nothing in the list.
- A request that was read, and lacks a good cookie, gets a challenge, searches nothing and costs its site nothing. Each search is charged to the sender's site, whatever its port. The rate and the burst are only tested.

**Packets**
- Every field that's read from a request is the one that PROTOCOL.md puts there, and every reply is laid out as it says. src/layout.stet is that page, written for the prover.
- The server sends nothing but replies to the latest datagram's sender, and none is larger than that datagram. All but refusals are proved to fit, and a refusal's size is checked before it's sent.
- The key is random. Once a request's cookie or marker has been judged, the key affects only a new marker's seal, or the cookie in a challenge, which is the sender's own (src/secrecy.stet). Each cookie and seal is a whole SipHash under that key. That they can't be forged rests on SipHash, and timing isn't covered.

No index, conversion or sum in the server's own code can fail, apart from adding one to a counter, which is checked at run time. So are four stated assumptions, each a `panic`. The libraries' own claims are assumed, and their code isn't covered. The claims about paging and jumps are for an uptime of up to 1,000 years.

## What's only tested

- That a valid announcement or withdrawal is read, that a malformed request is refused, and which code a refusal has. A separate client sends those, with large values and with damage.
- That main hands `Browser` the bytes that arrived, the right times and the quotas from its flags, and sends each reply. Restarts and shutdown are tested too.
- That a cookie expires, that a seal covers every bit of its marker, and that stale listings and withdrawals are swept away in time to free their share of the quotas.
- That serial numbers, which give order 0 and break ties in the others, follow the worlds' first accepted announcements.
- That the work for one page is limited, that a first page isn't empty when most worlds match (but for the limit above), and that no more than 61 snapshots are kept.
- That no zone in the tz database is a day behind UTC or leaps by more, going by four days of each year from 1971 to 2040.

Beside the proofs, reset dates are compared with a walk through the calendar, jumps and graces with a model that keeps every announcement, and whole searches in every order, with their last resets, with a model that does too. test/full_list.py pages through 100,000 worlds in every order on the built server.
