# Survival World Browser

A UDP server list for a survival game. Hosts announce their world's description, population, season, mods and reset schedule. A player asks for worlds with room for a party, with the liveliest or the most recently reset first if they like, and gets a packet of matches with a marker for the next one. A world that misses any of their preferences isn't shown. The server keeps no session for any player, calculates recurring resets in each host's time zone, and puts hosts whose populations jump implausibly last.

PROTOCOL.md has the packets, and NOTES.md has the rules.

## Run it

    stet build
    tmp/main --listen 127.0.0.1:27900

In another terminal, with the Python demo client:

    demo/client.py 127.0.0.1:27900 announce Norrland 12 40 --port 7777 --season winter --mods 3 8 --reset 2027-01-07T19:00 --every 14 --description "No raids before 18:00"
    demo/client.py 127.0.0.1:27900 announce Gotland 38 40 --port 7778
    demo/client.py 127.0.0.1:27900 find 4 --seasons winter spring

That finds Norrland, with its description on the next line. Gotland has no room for four. Add `--days 15` and it finds nothing, since Norrland resets before then. `--reset` is a local time in `--zone`, which is Europe/Stockholm by default, so it's refused if it has an offset or isn't a whole minute. When the client fails, it says why on standard error, and its exit code isn't 0.

    demo/client.py 127.0.0.1:27900 find 2 --order liveliest --least 10 --limit 1
    demo/client.py 127.0.0.1:27900 find 2 --order freshest --since 2027-01-01

The first finds Gotland, and stops there. The second finds Norrland, once its first reset has passed.

`--max-worlds` (100,000) and `--max-worlds-per-site` (500 for an IPv4 address or an IPv6 /48) limit the list. Nothing is saved: after a restart the list fills again as hosts announce. SIGTERM stops it.

**Hosts: only an earlier date in your schedule survives the list's restart.** To keep showing a last reset, go on announcing a recurring schedule from a date that has passed, and don't move that date forward after each reset.

## Measurements

These are for a full list of 100,000 worlds, on one core of a shared virtual machine. The times are the server's own, and typical: the same page sometimes took three times as long when the machine was busy.

| A page | Order 0 | Orders 1 and 2 |
|-|-|-|
| when most worlds match | 0.015 ms, as before there were orders | 0.25 ms, and about 1.2 ms for a search's last few |
| when no world has room | 0.5 ms, for 4 pages in all | 1.5 ms, for 1 page |
| when nearly all are ruled out by their two mods | 0.3 ms, for 10 pages | 1.2 ms, for 5 pages |
| of the largest worlds, against 340 mod ids | 0.2 ms | 0.8 ms |
| after the calendar has been set back | 0.55 ms | 1.8 ms |

So some 600 of the costliest pages a second keep the server busy. A page in order 1 or 2 looks at every world's rank, so it takes longer on a larger list. Order 0 passes over more worlds for each page than it used to: with no room anywhere, it took 20 pages of 0.1 ms.

The list takes about 96 MB at its peak, or 201 MB with the largest worlds. That's 54 MB more than before there were orders, however often hosts announce. It was measured with the uptime sped up 60 times, over nearly three hours of that, while every population kept changing and worlds came and went.

Those figures are from before there were descriptions. They add 2 MB, or 24 MB if every world has 200 bytes, and about 0.05 ms to a page when no world has room.

Each world's allowance and late-moved reset add about 2 MB more, and up to a tenth to such a page.

A refused or repeated announcement takes about 2 µs, as one with no cookie does, and an accepted one with a schedule about 15 µs. So does a repeat if the calendar has just been moved, for three minutes at most. While one socket sent weekly schedules as fast as it could for eight seconds, typically half a million a second, another host was answered 25 to 37 times of 40, whether the sequences rose, fell or stayed the same. With no cookie it was 16 to 29.

Once a minute, requests wait about 1 ms for a snapshot, or 20 ms if the calendar has just been moved. They also wait about 15 ms for a sweep that forgets a world, much as they did before.

## How paging works without sessions

Every world has a serial number, and the server remembers when it was demoted. A marker holds the time when the search began and the place that it has reached, under a seal. Once a minute, the server also takes a snapshot of every world's population and last reset, which all searches share, and it keeps each for 61 minutes. Each page ranks the worlds by the demotions and the snapshot from when its search began, so no world moves during a search, though its population and its resets are always the latest.

## What it doesn't prevent

- The list can't tell who's honest. A world has a grace around a reset that it announced in time, but a crash, or a rush after a restart with no reset, can still demote it. So can a fall after a reset that was moved in its last minute, outside any grace that it had earned. There's no least time between graces, so a liar who keeps announcing new resets can stay in one.
- A withdrawal excuses a fall for only five minutes. So a world of 250 players is demoted if it comes back empty six minutes after withdrawing.
- A host that restarts its sequence, or whose port changes, is shown as it was for up to three minutes, even if its world has filled up or closed.
- The list can't tell a host whose clock is fast from a late postponement. A reset that's moved or cancelled less than a minute before it's due, or at that instant, counts as the last reset once its time has passed, even if it never happened. One that's moved a minute or more ahead doesn't, even if it did.
- A host can climb orders 1 and 2 by lying about its population or its resets. A first population is believed, so is one that rises slowly, and so is any date of a reset.
- Anyone who can receive at their address may host, without an account. So a demoted host can start afresh on another port, at the back of the honest worlds, and anyone with 200 addresses can fill the list.
- A player can use up the queries of everyone who shares their address, as on a mobile network or a campus.
- Each site's queries and each world's announcements are limited, but there's no limit for the whole server. A flood from many sites can crowd out hosts' datagrams, and so can any that's faster than the server can read, with or without a cookie. Only a real address can make the server search, so block those at the firewall.
- A query that's padded to under 1,372 bytes may get only the start of a description, ending in "…", for a world with over 212 mods. The demo client pads to 1,472.
- A quick page comes before a full first page. So a first page can be short or empty even if most worlds match, and the best matches then come on the next ones.
  - In orders 1 and 2, half of first pages are empty if the best-ranked 24,000 or so worlds have two mods each and are ruled out only by those. Some are empty with fewer. In order 0, the limit is about 12,000.
  - It takes fewer worlds if they have more mods, or the query names over 16. Twenty heavily modded worlds can, by chance, empty a first page in order 1 or 2.
  - In order 0, the first page is also empty if the first 60,000 worlds are all withdrawn, silent or demoted.
  - A search for rare mods can take hundreds of pages.

## What's proved

The proofs follow a request from its bytes to those of its reply, within one run of the server. A restart forgets every world, sequence, demotion and remembered reset, and ends every search. The main claims are on `Browser.answer` and `Browser.handle`, in src/browser.stet, and `stet prove --list-claims` lists them all.

**Paging**
- In every order, no world appears twice in a search, and one that matches at every page is in a finished search exactly once (src/exactly_once.stet). That holds whatever anyone sends between the pages, and if replies are lost or the player is challenged. The player has to send the same query with the latest marker, within an hour of the first page.
- A marker always fits in a datagram with its query, and is accepted until that hour is up. Each page moves the search forward, though it may be empty. That a search ends is only tested.
- A whole search is in order. Worlds that were demoted when it began come last. In orders 1 and 2, each group goes by the population or the last reset in the search's snapshot. Order 0 and ties go by serial number. That this means the first announced first is only tested.
- That snapshot is under a minute old at the first page, and has each world's values from when it was taken. A world that's listed later goes by its first ones. Neither changes during the search.

**Results**
- A valid, padded query gets its page, unless its cookie or its marker is bad or the rate limiter refuses it.
- By its host's latest accepted announcement, every result has room for the party, at least as many players as were asked for, and a season and mods that the query allows. If the query gives `since`, the result's last reset is no earlier than that.
- No result's next reset is before the requested date. The next reset is the first that's still to come in the host's schedule, on a date from PROTOCOL.md's table, even if the server's calendar has been moved. Turning that local date and time into UTC is only tested.
- A result's last reset has passed. It's the latest of three: the last in its current schedule, the one that most recently came under an earlier announcement, and one that was moved or cancelled with under a minute to go. Moving or cancelling one any earlier never makes it the last. That this always gives PROTOCOL.md's last reset is only tested.
- A result's description is from its world's latest accepted announcement, and a query of 1,372 bytes or more gets it whole. It's cut only if the world is alone on its page and the reply would still be larger than the query. It then ends in "…", after every whole character that fits.
- A description that's shown is UTF-8, even if it was cut, and has no character that Stet's library calls unsafe to print. That those include the control characters and direction marks is only tested, on a sample. Invisible characters and piles of accents can get through.

**Hosts**
- An accepted announcement, unless it's a repeat, shows the world as it was announced, for three minutes. A withdrawal hides it. A world is only forgotten after 63 minutes with no new message accepted.
- For three minutes after either, no message with the same or a lower sequence changes anything about that world, or renews those minutes. The exception is that the withdrawal of an unlisted world isn't remembered when a quota is used up.
- In that time, a repeat of the latest accepted request gets Withdrawn again, or Accepted with the world's present next reset and demotion. Any other such message is refused.
- A world is demoted for 30 minutes by every jump outside a grace, as PROTOCOL.md defines them, and by nothing else. The first announcement of a new or forgotten world is never a jump. A listed world that withdraws and comes back isn't new.
- A world has a grace exactly when PROTOCOL.md says, unless the calendar has been set back since it was listed. Even then, it only has one around a reset that it gave ten minutes ahead.
- Once the server has read a host's message and found its cookie good, it accepts it, unless its sequence is too low, or it's an announcement that's over its world's allowance, names an unknown zone, or is for a new world when a quota is used up.
- In any stretch of time, a world has at most 50 announcements accepted, and 10 more for each second, until it's forgotten. One is only over its allowance if it would break that. Repeats, refusals and withdrawals neither use the allowance nor refill it.
- No time zone is loaded for a refused message, or for a repeat unless the calendar has been moved. That they cost about as little as a request with no cookie is only tested, by test/floods.py.
- Neither the list nor a site (an IPv4 address or an IPv6 /48) ever has more worlds than its quota, counting the remembered withdrawals of unlisted ones.

**Cookies and packets**
- A datagram can list, change or withdraw only the world at its sender's address, and only with that address's cookie. A query changes nothing in the list.
- If the server can read a request and its cookie is bad, it gets a challenge, searches nothing and costs its site nothing. That the challenge's cookie then works, and expires in 10 to 20 minutes, is only tested.
- Each page is charged to the sender's site, whatever its port. How many a site may have is only tested.
- Every field that's read from a request is the one that PROTOCOL.md puts there, and every reply is laid out as it says (src/layout.stet).
- The server sends nothing but replies to the latest datagram's sender, and none is larger than that datagram. All but refusals are proved to fit, and a refusal's size is checked before it's sent. That a request gets no more than one reply is only tested.
- The server's secret key is random. Apart from deciding whether a cookie or a marker is good, it affects only a new marker's seal and the sender's own cookie (src/secrecy.stet). Each of those is a whole SipHash under the key. That they can't be forged rests on SipHash, and timing isn't covered.

**Crashes**
- No index, conversion or sum in the server's own code can fail, apart from adding one to a counter. That's checked at run time, as are four assumptions that are each written as a `panic`. If one of those checks failed, the server would stop.

**What the proofs assume**
- Stet's libraries do what their own claims say. Their code isn't covered.
- For resets, the calendar shows 1970 or later, and no zone is a day behind UTC or leaps forward by more than a day.
- For paging and jumps, the server has been up for no more than 1,000 years.

## What's only tested

Besides what's named above:
- That a valid announcement or withdrawal is read, that a malformed request is refused, and which code a refusal has. A separate client sends those, with large values and with damage.
- That main hands `Browser` the bytes that arrived, the right times and the quotas from its flags, and sends each reply. Restarts and shutdown are tested too.
- That a seal covers every bit of its marker, and that stale listings and withdrawals are swept away in time to free their share of the quotas.
- That the work for one page is limited, that a first page isn't empty when most worlds match (within the limits under "What it doesn't prevent"), and that no more than 61 snapshots are kept.
- That every zone in the tz database is known, and that none is a day behind UTC or leaps by more, going by four days of each year from 1971 to 2040.

Beside the proofs, reset dates are compared with a walk through the calendar, jumps and graces with a model that keeps every announcement, and whole searches in every order, with their last resets, with a model that does too. test/full_list.py pages through 100,000 worlds in every order on the built server.
