# Notes

## Open questions about the spec
- **Does rule 14 cover a request that was refused?** It's taken to mean the latest request that was accepted. A refusal changes nothing, so it doesn't use up its sequence, and refusal 8 tells a host to wait and send again. That's a new try, which may be accepted, and then changes the world.

## Rules that must always hold
1. In every order, a world that keeps matching appears exactly once as I page through, even while others come and go, however populations and resets change, and even if it's demoted or forgiven meanwhile.
2. I'm never shown a world that lacks room for my whole party.
3. I'm never shown a world that resets before the date that I asked for.
4. No reply is larger than the request that it answers.
5. A host whose population jumps implausibly comes after the honest ones. A world is demoted by every jump outside a grace, and by nothing during one.
6. Nobody else can list, change or withdraw my world.
7. The server keeps no session for a player: a query changes nothing in the list.
8. Nobody who can't receive at my site can use up its allowance of queries.
9. For three minutes after a withdrawal that was remembered, no older announcement lists my world.
10. Worlds come in the order that I asked for, with the demoted ones last.
11. I'm never shown a world with fewer players than I asked for, or one that hasn't been reset since my date.
12. The description that I'm shown comes from that world's latest accepted announcement.
13. I'm never shown a description that isn't valid text, or that could garble my screen.
14. Sending my latest request again within three minutes changes nothing about my world.
15. No world has more than 10 announcements accepted a second, in bursts of 50, and nobody else can use up its allowance.
16. A reset that's moved or cancelled a minute or more ahead doesn't become my last reset, and no last reset is ever in the future.
17. A description that I'm shown is whole, or ends in "…".

## Other rules
- Preferences filter: a world that misses one isn't shown.
- A silent or withdrawn world keeps its place, its demotions, its last reset and its share of the quotas until about 63 minutes after its host was last heard from.
- The withdrawal of an unlisted world keeps its share of the quotas for three to four minutes. If its host announces meanwhile, the world takes that share over.
- An announcement that differs only in the order of its mods, or by naming one twice, is a repeat. A repeat doesn't count as hearing from its host.
- A world may reset exactly at the requested time. One whose only reset has passed counts as never resetting.
- Resets go by the server's calendar as it is at each query, even if it has been set back or forward. Pages may then be short until the hosts announce again.
- A last reset is never ahead of that calendar. Of the resets that are no longer in a world's schedule, only the one that came most recently is remembered, so none counts while the calendar is set back before it.
- If the calendar is set back while a reset that was moved in its last minute is still to come, it still counts at its time. It doesn't if it's put back and then moved a minute or more ahead, or if another is moved late meanwhile.
- A reset that was moved in its last minute excuses no fall in population, apart from any grace that it had earned.
- Every world's population and last reset are recorded once a minute, and a search ranks by the latest record at its first page. So a change can take a minute to reach the order.
- Announcing that there's no next reset counts as announcing a different one. A withdrawal or a silence before a grace doesn't lose it, unless the world is forgotten, after those 63 minutes.
- A grace includes its first instant and not its last. It goes by the server's calendar, as its reset does.
- There's no least time between a world's graces.
- A mod that a query both requires and bans is required.
- Each IPv4 address or IPv6 /48 gets 100 queries a second, in bursts of 200.
- Time zones come from the copy of the tz database that's built in, so a change in the law needs a new build.
