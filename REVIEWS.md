# Reviews

## 2027-01-07, at 50e021c

**No bug was found.** No search missed or repeated a world, no match or reset was wrong, and nothing crashed.

### What was tried

On the built server, with a client written from PROTOCOL.md:
- Every Unicode character in a description, bad UTF-8, 100,000 damaged announcements, and the largest worlds at every padding from 1,200 to 1,472 bytes.
- About 200,000 schedules across some 600 zones, against Python's calendar, with skipped and repeated hours and the year 9998. The few zones that differed agreed once both sides had the same tz data.
- A stranger's withdrawal, repeated requests, eight callers at once, a restart, IPv4 and IPv6 on one socket, 130,000 querying sites, and README.md's demo commands.
- Whole searches in every order on eight lists of 100,000 worlds, with ties, and with full, heavily modded, withdrawn or demoted worlds at the front.

On a copy whose main took the time from the test, about 260 hours of random announcements, withdrawals, jumps, graces and resets agreed with a model of the documents, over 91,000 searches. The cases below that needed hours or a moved calendar also ran on that copy.

### For the owner to decide

These follow the documents, or could fairly have been wanted, but could hurt a user. The worst come first.

1. **Two or three sites can stall a full list without passing their query limit.** With 100,000 worlds and a party too large for any, a page typically took 4.5 ms in order 0 and 7 ms in orders 1 and 2. README.md gives 0.5 and 1.5 ms, and the ticket on orders asked for about 2. The build from before descriptions was as slow here, so the difference seems to be the machine. While two sites each sent under 100 such queries a second, a host waited 1.8 s for its reply, and with three it got none.
2. **Announcements have no rate limit.** While one socket with a good cookie announced a schedule as fast as a Python loop could, another host got 1 reply in 9 tries. At 20,000 a second, none was lost. README.md warns only of a flood from many sites.
3. **A freshly reset world can lose its last reset.** A host gives a weekly reset from 19:00 today, and when that comes, gives next week's date. If that arrives at 18:59:59, as when its clock is a second fast, the reset counts as moved. If the server restarts later, the reset is forgotten. Either way the world shows no last reset, so `since` leaves it out and order 2 puts it behind every world that has one, until next week. Hosts that keep giving an earlier date avoid both.
4. **A cut description can say the opposite of the whole one** (the open question in NOTES.md). With a 64-byte name, 255 mods and a 1,200-byte query, "Raids and PvP are allowed on this server only on Saturdays after 18:00." came back as "Raids and PvP are allowed on this server", with no mark.
5. **Closed worlds use up the quotas for 63 minutes.** After one address had announced and withdrawn on 500 ports, its next world got refusal 7, though a search found nothing. After 200 addresses had, a new host elsewhere got refusal 6.
6. **A first page can be empty though nearly every world matches.** With 300 worlds of 255 mods at the front, and a query that banned 17 of those mods, it was empty in every order, and so were the next two pages in order 0. It was also empty in order 0 when the first 65,000 worlds were withdrawn, or matched but were demoted. README.md didn't give that last limit, and now does. The searches were all complete.
7. **Demotion catches some honest hosts, and misses some liars,** as README.md says and the owner has accepted. A crash from 60 players to 0 was demoted, and so was a rush of 25 after a restart. A host that announced a new reset every five minutes swung between 0 and 190 for two hours and never was. A new port that claimed 65,534 players came first in order 1.
8. **A world that comes back is ranked by its old population for up to a minute.** One that had withdrawn with 90 players came back 50 minutes later with 0, and led one with 50 in order 1.
9. **Some ugly text is accepted,** such as a description of one letter under 99 combining marks, which some screens draw over nearby lines, or a name that's only a zero-width space.
10. **The demo client ignores an offset in `--reset`,** though it obeys one in `--since`. Its help asks for a local time, but it takes `2027-02-01T19:00+00:00` and announces 18:00 UTC. It also shows a refusal as a Python traceback.

## 2027-01-08, at 41f8657

**No bug was found.** This review looked where the last one didn't.

### What was tried

On the built server, with its real clocks:
- A run of 66 minutes with 100,000 worlds and 6.4 million announcements, in which populations, descriptions and mods kept changing, and resets, graces and demotions came and went. A search in each order was spread over 57 minutes and 12,000 pages, across the sweep that forgot 5,000 silent worlds. Each was complete and in order, with no repeats, and every match had its host's latest values. A cookie, a marker and the silent worlds' share of the quota each expired on time. Memory peaked at 115 MB.
- Every combination of four required and other mods, both rules, the seasons and the orders, with repeated and unsorted ids. Parties, populations, capacities and dates at their limits.
- 200,000 damaged queries, 900 damaged markers, and 29 odd zone names, such as paths, offsets and the wrong case.
- A second server on the same port, bad and huge flags, a server paused for 32 seconds, SIGTERM during a flood, and six demo clients paging at once from one address.

On a copy that took a snapshot every 3 ms, floods of empty, oversized and ordinary datagrams never ended the server as its wait ran out. Listening on every interface wasn't tried, since this review kept to loopback.

### For the owner to decide

These are besides the ten above. Each follows the documents, or could fairly have been wanted. The worst come first.

1. **One player can shut out everyone who shares their address,** as on a mobile network or a campus. While one socket with a good cookie sent 1,500 unpadded queries a second, of 43 bytes each, another port of that address got a page 1 time in 30. Rule 8 only guards against those who can't receive at the site.
2. **Resending, as PROTOCOL.md advises, can demote an honest host.** One announced 10 players, resent that announcement each second as if the replies were lost, and announced 31 after 30 seconds. It was demoted, and a host that sent the same two without resending wasn't. Two such announcements, sent 30 seconds apart, also demoted their host when they waited for a paused server. PROTOCOL.md doesn't say that a repeat counts as a new announcement, or that the time is when the server reads it.
3. **A full or closed world can be shown with room for up to three minutes.**
   - A host whose sequence is a counter announced 30 of 40 with sequence 500, and restarted from 1. Its 40 of 40 got refusal 5 for 180 seconds, and a party of four was still shown the world. A withdrawal got refusal 5 too.
   - A host whose port changed, as a router may do, was listed twice, with 30 and with 39 of 40. The party was shown the old port.
   - After an announcement and a withdrawal with the same sequence, a repeat of the announcement listed the world again. PROTOCOL.md does tell hosts to raise it.
4. **A few heavily modded worlds can empty a first page, by chance.** Of 100,000 worlds, the 20 liveliest had 255 mods, and the rest had none and matched. In order 1, a query that banned 17 of those mods got an empty first page 35 times in 4,000, and a full one otherwise, in about the same time. With 50 such worlds it was 244 times. That's far fewer worlds than the 300 above. README.md's "about 24,000" worlds with two mods is where half of the first pages are empty: 9% were at 22,000, and none of 2,000 at 16,000.
5. **A search for a rare set of mods can be nearly all empty pages.** Ten of 100,000 worlds had the 20 required mods. When the others had 60 mods each, order 0 took 307 pages, which would be 9 seconds at 30 ms a round trip. With 255 each it took 1,268 pages, and 11 seconds on loopback, at the site's query limit. Orders 1 and 2 took half to two thirds as many pages. All ten were found each time.
6. **A large world can be demoted for a clean shutdown.** One withdrew with 250 players and came back empty six minutes later, and was demoted. After four minutes, or eight, it wasn't.
7. **In the demo client, a name can pass for another world's description.** A world named "We have moved! Join us at our new address", with two spaces in front, was printed with its address just where the description of the world before it would be.
8. **The demo client drops some options without a word.** `--every 3` without `--reset` announces a world that never resets. `find 1 --mods 5 --mods 8` shows a world that lacks mod 5. `--since 1970-01-01`, or any earlier date, shows worlds that were never reset.
