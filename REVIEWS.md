# Reviews

## 2027-01-07, at 50e021c

**No bug was found.** No search missed or repeated a world, no match or reset was wrong, and nothing crashed.

### What was tried

On the built server, with a client written from PROTOCOL.md:
- Every Unicode character in a description, bad UTF-8, 100,000 damaged announcements, and the largest worlds at every padding from 1,200 to 1,472 bytes.
- About 200,000 schedules across some 600 zones, against Python's calendar, with skipped and repeated hours and the year 9998. The few zones that differed agreed once both sides had the same tz data.
- A stranger's withdrawal, repeated requests, eight callers at once, a restart, IPv4 and IPv6 on one socket, 130,000 querying sites, and README.md's demo commands.
- Whole searches in every order on eight lists of 100,000 worlds, with ties, and with full, heavily modded, withdrawn or demoted worlds at the front.

On a copy whose main took the time from the test, about 260 hours of random announcements, withdrawals, jumps, graces and resets agreed with a model of the documents, over 91,000 searches. The cases below that needed hours or a moved calendar also ran on that copy.

### For the owner to decide

These follow the documents, or could fairly have been wanted, but could hurt a user. The worst come first.

1. **Two or three sites can stall a full list without passing their query limit.** With 100,000 worlds and a party too large for any, a page typically took 4.5 ms in order 0 and 7 ms in orders 1 and 2. README.md gives 0.5 and 1.5 ms, and the ticket on orders asked for about 2. The build from before descriptions was as slow here, so the difference seems to be the machine. While two sites each sent under 100 such queries a second, a host waited 1.8 s for its reply, and with three it got none.
2. **Announcements have no rate limit.** While one socket with a good cookie announced a schedule as fast as a Python loop could, another host got 1 reply in 9 tries. At 20,000 a second, none was lost. README.md warns only of a flood from many sites.
3. **A freshly reset world can lose its last reset.** A host gives a weekly reset from 19:00 today, and when that comes, gives next week's date. If that arrives at 18:59:59, as when its clock is a second fast, the reset counts as moved. If the server restarts later, the reset is forgotten. Either way the world shows no last reset, so `since` leaves it out and order 2 puts it behind every world that has one, until next week. Hosts that keep giving an earlier date avoid both.
4. **A cut description can say the opposite of the whole one** (the open question in NOTES.md). With a 64-byte name, 255 mods and a 1,200-byte query, "Raids and PvP are allowed on this server only on Saturdays after 18:00." came back as "Raids and PvP are allowed on this server", with no mark.
5. **Closed worlds use up the quotas for 63 minutes.** After one address had announced and withdrawn on 500 ports, its next world got refusal 7, though a search found nothing. After 200 addresses had, a new host elsewhere got refusal 6.
6. **A first page can be empty though nearly every world matches.** With 300 worlds of 255 mods at the front, and a query that banned 17 of those mods, it was empty in every order, and so were the next two pages in order 0. It was also empty in order 0 when the first 65,000 worlds were withdrawn, or matched but were demoted. README.md didn't give that last limit, and now does. The searches were all complete.
7. **Demotion catches some honest hosts, and misses some liars,** as README.md says and the owner has accepted. A crash from 60 players to 0 was demoted, and so was a rush of 25 after a restart. A host that announced a new reset every five minutes swung between 0 and 190 for two hours and never was. A new port that claimed 65,534 players came first in order 1.
8. **A world that comes back is ranked by its old population for up to a minute.** One that had withdrawn with 90 players came back 50 minutes later with 0, and led one with 50 in order 1.
9. **Some ugly text is accepted,** such as a description of one letter under 99 combining marks, which some screens draw over nearby lines, or a name that's only a zero-width space.
10. **The demo client ignores an offset in `--reset`,** though it obeys one in `--since`. Its help asks for a local time, but it takes `2027-02-01T19:00+00:00` and announces 18:00 UTC. It also shows a refusal as a Python traceback.
