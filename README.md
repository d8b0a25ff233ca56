# Survival World Browser

This is a server list for a survival game, which helps a group of players to find a world with room for all of them. Each host announces its world's population, season, mods and description over UDP, and when it resets, which erases everything that's been built. A player sends the size of their party and their preferences, and gets a page of the worlds that meet them all, with a marker for the next page. The server keeps no session for any player. It calculates recurring resets in each host's time zone, and demotes a host whose population jumps implausibly, so that its world comes last.

PROTOCOL.md describes the packets, NOTES.md lists the rules, and AGENTS.md says where things are in the code.

## Run it

Build the server with `stet build`, and start it:

    $ tmp/main --listen 127.0.0.1:27900
    listening on 127.0.0.1:27900

In another terminal, use the Python demo client to announce two worlds, and to find one for a party of four. A world is shown for three minutes after it's announced, so search within that time.

    $ demo/client.py 127.0.0.1:27900 announce Norrland 12 40 --port 7777 --season winter --mods 3 8 --reset 2050-01-06T19:00 --every 14 --description "No raids before 18:00"
    listed, resets 2050-01-06 18:00 UTC
    $ demo/client.py 127.0.0.1:27900 announce Gotland 38 40 --port 7778
    listed, never resets
    $ demo/client.py 127.0.0.1:27900 find 4
    Norrland: 127.0.0.1 port 7777, 12/40, winter, mods [3, 8], never was reset, resets 2050-01-06 18:00 UTC
      No raids before 18:00

Gotland has no room for four. It has room for two, and comes first if they ask for the liveliest world:

    $ demo/client.py 127.0.0.1:27900 find 2 --order liveliest --limit 1
    Gotland: 127.0.0.1 port 7778, 38/40, spring, mods [], never was reset, never resets

`find` can also choose by `--seasons` and `--mods`, and ask for a world that lasts for some `--days`, has at `--least` so many players, or was reset `--since` a date. A host's `--reset` is a local time in `--zone`, which is Europe/Stockholm by default, so it's refused if it has an offset or isn't a whole minute. When the client fails, it says why on standard error, and its exit code isn't 0.

The list holds 100,000 worlds, and 500 from any one site. The server's flags `--max-worlds` and `--max-worlds-per-site` change those quotas. Nothing is saved, so after a restart the list fills again as hosts announce. SIGTERM stops the server. It exits with 2 if a flag is wrong, and with 1 if it can't listen.

**Hosts: only an earlier date in your schedule survives the list's restart.** To keep showing a last reset, go on announcing a recurring schedule from a date that has passed, and don't move that date forward after each reset.

## Terms

- A **site** is an IPv4 address or an IPv6 /48.
- A **cookie** is a number that the server sends to an address in a **challenge**. A client sends it back to show that the address is really its own.
- A **sequence** is a number that a host raises with each new message, so that the server can tell a late or repeated one.
- **Order 0** puts the first announced world first, **order 1** the liveliest, and **order 2** the most recently reset.
- A **jump** is a change in population of more than 20 players, plus one for every two seconds.
- A **grace** runs from five minutes before a reset that was announced in time until ten minutes after it. No change during it is a jump.

## How paging works without sessions

Every world has a serial number, and the server remembers when it was demoted. A marker holds the time when the search began and the place that it has reached, under a seal. Once a minute, the server also takes a snapshot of every world's population and last reset, which all searches share, and it keeps each for 61 minutes. Each page ranks the worlds by the demotions and the snapshot from when its search began, so no world moves during a search, though its population and its resets are always the latest. A change can take a minute to reach the order of a new search.

## Measurements

These are typical times for a full list of 100,000 worlds, on one core of a shared virtual machine. They leave out the network. They vary by machine: another was over three times as fast when no world had room.

| A page | Order 0 | Orders 1 and 2 |
|-|-|-|
| when most worlds match | 0.01 ms | 0.35 ms, and longer for a search's last few |
| when no world has room | 2.5 ms, for 4 pages in all | 5 ms, for 1 page |
| when all are ruled out by their two mods | 0.7 ms, for 10 pages | 3 ms, for 5 pages |
| of the largest worlds, against 340 mod ids | 0.3 ms | 1.2 ms |
| after the calendar has been set back | 0.5 ms | 2 ms |

So some 200 of the costliest pages a second keep the server busy, and two or three sites may ask for that many. A page in order 1 or 2 looks at every world's rank, so it takes longer on a larger list.

The server takes about 100 MB once it has an hour of snapshots, or 230 MB if every world has the longest name and description and 255 mods.

An accepted announcement with a schedule takes about 18 µs. A refused or repeated one takes about 1 µs, or 5 µs with receiving and sending, as one with no cookie does. For up to three minutes after the calendar is moved, a repeat can cost as much as a new one.

Once a minute, requests wait about 5 ms for a snapshot, or 20 ms if the calendar has just been moved. They also wait about 35 ms whenever the server sweeps away a silent world, which is at most once a minute.

## What it doesn't prevent

- The list can't tell who's honest. A world has a grace around a reset that it announced in time, but a crash, or a rush after a restart with no reset, can still demote it. A reset that was moved in its last minute excuses no fall, apart from any grace that it had earned. There's no least time between graces, so a liar who keeps announcing new resets can stay in one.
- A withdrawal excuses a fall for only five minutes. So a world of 250 players is demoted if it comes back empty six minutes after withdrawing.
- A host that restarts its sequence, or whose port changes, is shown as it was for up to three minutes, even if its world has filled up or closed.
- The list can't tell a host whose clock is fast from a late postponement. A reset that's moved or cancelled less than a minute before it's due, or at that instant, counts as the last reset once its time has passed, even if it never happened. One that's moved a minute or more ahead doesn't, even if it did.
- A host can climb orders 1 and 2 by lying about its population or its resets. A first population is believed, so is one that rises slowly, and so is any date of a reset.
- Anyone who can receive at their address may host, without an account. So a demoted host can start afresh on another port, at the back of the honest worlds, and anyone with 200 addresses can fill the list.
- A player can use up the queries of everyone who shares their address, as on a mobile network or a campus.
- Each site's queries and each world's announcements are limited, but there's no limit for the whole server. A flood from many sites can crowd out hosts' datagrams, and so can any that's faster than the server can read, with or without a cookie. Only a real address can make the server search, so block those at the firewall.
- A query that's padded to under 1,372 bytes may get only the start of a description, ending in "…", for a world with over 212 mods. The demo client pads to 1,472.
- A quick page comes before a full first page. So a first page can be short or empty even if most worlds match, and the best matches then come on the next ones.
  - In orders 1 and 2, half of first pages are empty if the best-ranked 24,000 or so worlds have two mods each and are ruled out only by those. Some are empty with fewer. In order 0, the limit is about 12,000.
  - It takes fewer worlds if they have more mods, or the query names over 16. Twenty heavily modded worlds can, by chance, empty a first page in order 1 or 2.
  - In order 0, the first page is also empty if the first 60,000 worlds are all withdrawn, silent or demoted.
  - A search for rare mods can take hundreds of pages.

## What's proved

Stet's prover checks the statements below for every possible input, apart from those that are called only tested. Above all, a world that keeps matching appears exactly once in a search, no result lacks room for the party or resets before its date, and no reply is larger than its request. `stet prove` runs the proofs.

The proofs follow a request from its bytes to those of its reply, within one run of the server. A restart forgets every world, sequence, demotion and remembered reset, and ends every search. The main claims are on `Browser.answer` and `Browser.handle`, in src/browser.stet, and `stet prove --list-claims` lists them all.

**Paging**
- In every order, no world appears twice in a search, and one that matches at every page is in a finished search exactly once (src/exactly_once.stet). That holds whatever anyone sends between the pages, and if replies are lost or the player is challenged. The player has to send the same query with the latest marker, within an hour of the first page.
- A marker always fits in a datagram with its query, and is accepted until that hour is up. Each page moves the search forward, though it may be empty. That a search ends is only tested.
- A whole search is in order. Worlds that were demoted when it began come last. In orders 1 and 2, each group goes by the population or the last reset in the search's snapshot. Order 0 and ties go by serial number. That this means the first announced first is only tested.
- That snapshot is under a minute old at the first page, and has each world's values from when it was taken. A world that's listed later goes by its first ones. Neither changes during the search.

**Results**
- A valid, padded query gets its page, unless its cookie or its marker is bad or the rate limiter refuses it.
- By its host's latest accepted announcement, every result has room for the party, at least as many players as were asked for, and a season and mods that the query allows. If the query gives `since`, the result's last reset is no earlier than that.
- No result's next reset is before the requested date. The next reset is the first that's still to come in the host's schedule, on a date from PROTOCOL.md's table, even if the server's calendar has been moved. Turning that local date and time into UTC is only tested.
- A result's last reset has passed. It's the latest of three: the last in its current schedule, the one that most recently came under an earlier announcement, and one that was moved or cancelled with under a minute to go. Moving or cancelling one any earlier never makes it the last. That this always gives PROTOCOL.md's last reset is only tested.
- A result's description is from its world's latest accepted announcement, and a query of 1,372 bytes or more gets it whole. It's cut only if the world is alone on its page and the reply would still be larger than the query. It then ends in "…", after every whole character that fits.
- A description that's shown is UTF-8, even if it was cut, and has no character that Stet's library calls unsafe to print. That those include the control characters and direction marks is only tested, on a sample. Invisible characters and piles of accents can get through.

**Hosts**
- An accepted announcement, unless it's a repeat, shows the world as it was announced, for three minutes. A withdrawal hides it. A world is only forgotten after 63 minutes with no new message accepted.
- For three minutes after either, no message with the same or a lower sequence changes anything about that world, or renews those minutes. The exception is that the withdrawal of an unlisted world isn't remembered when a quota is used up.
- In that time, a repeat of the latest accepted request gets Withdrawn again, or Accepted with the world's present next reset and demotion. Any other such message is refused.
- A world is demoted for 30 minutes by every jump outside a grace, as PROTOCOL.md defines them, and by nothing else. The first announcement of a new or forgotten world is never a jump. A listed world that withdraws and comes back isn't new.
- A world has a grace exactly when PROTOCOL.md says, unless the calendar has been set back since it was listed. Even then, it only has one around a reset that it gave ten minutes ahead.
- Once the server has read a host's message and found its cookie good, it accepts it, unless its sequence is too low, or it's an announcement that's over its world's allowance, names an unknown zone, or is for a new world when a quota is used up.
- In any stretch of time, a world has at most 50 announcements accepted, and 10 more for each second, until it's forgotten. One is only over its allowance if it would break that. Repeats, refusals and withdrawals neither use the allowance nor refill it.
- No time zone is loaded for a refused message, or for a repeat unless the calendar has been moved. That they cost about as little as a request with no cookie is only tested, by test/floods.py.
- Neither the list nor a site (an IPv4 address or an IPv6 /48) ever has more worlds than its quota, counting the remembered withdrawals of unlisted ones.

**Cookies and packets**
- A datagram can list, change or withdraw only the world at its sender's address, and only with that address's cookie. A query changes nothing in the list.
- If the server can read a request and its cookie is bad, it gets a challenge, searches nothing and costs its site nothing. That the challenge's cookie then works, and expires in 10 to 20 minutes, is only tested.
- Each page is charged to the sender's site, whatever its port. How many a site may have is only tested.
- Every field that's read from a request is the one that PROTOCOL.md puts there, and every reply is laid out as it says (src/layout.stet).
- The server sends nothing but replies to the latest datagram's sender, and none is larger than that datagram. All but refusals are proved to fit, and a refusal's size is checked before it's sent. That a request gets no more than one reply is only tested.
- The server's secret key is random. Apart from deciding whether a cookie or a marker is good, it affects only a new marker's seal and the sender's own cookie (src/secrecy.stet). Each of those is a whole SipHash under the key. That they can't be forged rests on SipHash, and timing isn't covered.

**Crashes**
- No index, conversion or sum in the server's own code can fail, apart from adding one to a counter. That's checked at run time, as are four assumptions that are each written as a `panic`. If one of those checks failed, the server would stop.

**What the proofs assume**
- Stet's libraries do what their own claims say. Their code isn't covered.
- For resets, the calendar shows 1970 or later, and no zone is a day behind UTC or leaps forward by more than a day.
- For paging and jumps, the server has been up for no more than 1,000 years.

## What's only tested

`stet test --scripts` runs the tests. Besides what's named above, these are tested and not proved:
- A valid announcement or withdrawal is read, a malformed request is refused, and each refusal has the right code. A separate client sends those requests, with large values and with damage.
- The server's main loop hands `Browser` the bytes that arrived, the right times and the quotas from its flags, and sends each reply. It restarts and shuts down cleanly, and says why if it can't start.
- A seal covers every bit of its marker.
- Stale listings and withdrawals are swept away in time to free their share of the quotas.
- The work for one page is limited, and no more than 61 snapshots are kept.
- A first page isn't empty when most worlds match, within the limits under "What it doesn't prevent".
- Every zone in the tz database is known, and none is a day behind UTC or leaps by more, going by four days of each year from 1971 to 2040.
- The demo client announces and finds worlds, and refuses a value that it can't send.

Beside the proofs, reset dates are compared with a walk through the calendar, jumps and graces with a model that keeps every announcement, and whole searches in every order, with their last resets, with a model that does too. test/full_list.py pages through 100,000 worlds in every order on the built server.
