# Notes

## Rules that must always hold
1. In every order, a world that keeps matching appears exactly once as I page through, even while others come and go, however populations and resets change, and even if it's demoted or forgiven meanwhile.
2. I'm never shown a world that lacks room for my whole party, resets before the date that I asked for, has fewer players than I asked for, or hasn't been reset since my other date.
3. Worlds come in the order that I asked for, with the demoted ones last. A world is demoted by every implausible jump in its population outside a grace, and by nothing during one.
4. The description that I'm shown comes from that world's latest accepted announcement. It's whole or ends in "…", is valid text, and can't garble my screen.
5. No reply is larger than the request that it answers.
6. The server keeps no session for a player: a query changes nothing in the list.
7. Nobody who can't receive at my site can use up its allowance of queries.
8. Nobody else can list, change or withdraw my world, or use up its allowance of announcements.
9. No world has more than 10 announcements accepted a second, in bursts of 50.
10. Sending my latest accepted request again within three minutes changes nothing about my world. Resending a refused one is a new try.
11. For three minutes after a withdrawal that was remembered, no older announcement lists my world.
12. A reset that's moved or cancelled a minute or more ahead doesn't become my last reset, and no last reset is ever ahead of the server's calendar.

## Other rules

**Searches**
- A world may reset exactly at the requested time. One whose only reset has passed counts as never resetting.
- A mod that a query both requires and bans is required.
- Each IPv4 address or IPv6 /48 gets 100 queries a second, in bursts of 200.

**Hosts**
- A silent or withdrawn world keeps its place, its demotions, its last reset and its share of the quotas until about 63 minutes after its host was last heard from. A repeat doesn't count as hearing from it.
- The withdrawal of an unlisted world keeps its share of the quotas for three to four minutes. If its host announces meanwhile, the world takes that share over.
- An announcement that differs only in the order of its mods, or by naming one twice, is a repeat.

**Resets**
- A grace includes its first instant and not its last.
- In earning a grace, announcing that there's no next reset counts as announcing a different one. A withdrawal or a silence before a grace doesn't lose it, unless the world is forgotten.
- Resets and graces go by the server's calendar as it is at each request, even if it has been set back or forward. Pages may then be short until the hosts announce again. Of the resets that came and are no longer in a world's schedule, only the most recent is remembered, so none counts while the calendar is set back before it. One that was moved in its last minute and is still to come counts at its time, however far the calendar is set back, unless it's put back and then moved a minute or more ahead, or another is moved late meanwhile.
- Time zones come from the copy of the tz database that's built in, so a change in the law needs a new build.
