# Notes

## Open questions about the spec
- **What is a season?** It's taken to be the game's spring, summer, autumn or winter, and not a numbered content season.
- **Do preferences filter or rank?** They filter. A world that misses one isn't shown.
- **Who may host?** Anyone who can receive at their address. A world's first announcement is believed, so a demoted host can start afresh on another port, at the back of the honest worlds. Anyone with 200 addresses can also fill the list, and keep new worlds out. Stopping either would take accounts.
- **Must paging survive a restart of the list?** It's taken not to. Nothing is saved, hosts announce again, and an old marker is refused so that the player knows to start over.

## Rules that must always hold
1. A world that keeps matching appears exactly once as I page through, even while others come and go, and even if it's demoted or forgiven meanwhile.
2. I'm never shown a world that lacks room for my whole party.
3. I'm never shown a world that resets before the date that I asked for.
4. No reply is larger than the request that it answers.
5. A host whose population jumps implausibly comes after the honest ones. A world is demoted by every jump outside a grace, and by nothing during one.
6. Nobody else can list, change or withdraw my world.
7. The server keeps no session for a player: a query changes nothing in the list.
8. Nobody who can't receive at my site can use up its allowance of queries.
9. For three minutes after a withdrawal that was remembered, no older announcement lists my world.

## Other rules
- A silent or withdrawn world keeps its place, its demotions and its share of the quotas until about 63 minutes after its host was last heard from.
- The withdrawal of an unlisted world keeps its share of the quotas for three to four minutes. If its host announces meanwhile, the world takes that share over.
- A world may reset exactly at the requested time. One whose only reset has passed counts as never resetting.
- Resets go by the server's calendar as it is at each query, even if it has been set back or forward. Pages may then be short until the hosts announce again.
- Announcing that there's no next reset counts as announcing a different one. A withdrawal or a silence before a grace doesn't lose it, unless the world is forgotten, after those 63 minutes.
- A grace includes its first instant and not its last. It goes by the server's calendar, as its reset does.
- A mod that a query both requires and bans is required.
- Each IPv4 address or IPv6 /48 gets 100 queries a second, in bursts of 200.
- Time zones come from the copy of the tz database that's built in, so a change in the law needs a new build.
