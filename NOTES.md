# Notes

## Open questions about the spec
- **What is a season?** It's taken to be the game's spring, summer, autumn or winter, and not a numbered content season.
- **Do preferences filter or rank?** They filter. A world that misses one isn't shown.
- **Can a fall in population be an implausible jump?** Yes, unless a reset or a withdrawal explains it. So a host that crashes with many players on it is demoted for a while.
- **Is the rush after a reset a jump?** It is if it's faster than PROTOCOL.md allows, which is about 50 players in a minute. A host sets its own resets, so excusing rises after one would excuse any liar. The studio should check that pace, in src/jumps.stet, against its real worlds.
- **May players leave just before a reset?** A fall is only excused once the reset is due by the server's calendar. So a host that empties a busy world a few seconds early is demoted. The excuse could start some minutes sooner, which would give a liar nothing that a withdrawal doesn't.
- **Who may host?** Anyone who can receive at their address. A world's first announcement is believed, so a demoted host can start afresh on another port, at the back of the honest worlds. Anyone with 200 addresses can also fill the list, and keep new worlds out. Stopping either would take accounts.
- **Should the withdrawal of an unlisted world be remembered?** It isn't, so a first announcement that it overtook still lists the world for three minutes, as if its host had crashed. The alternative is to keep a record of it, which would need a share of the quotas.
- **Must paging survive a restart of the list?** It's taken not to. Nothing is saved, hosts announce again, and an old marker is refused so that the player knows to start over.

## Rules that must always hold
1. A world that keeps matching appears exactly once as I page through, even while others come and go, and even if it's demoted or forgiven meanwhile.
2. I'm never shown a world that lacks room for my whole party.
3. I'm never shown a world that resets before the date that I asked for.
4. No reply is larger than the request that it answers.
5. A host whose population jumps implausibly comes after the honest ones.
6. Nobody else can list, change or withdraw my world.
7. The server keeps no session for a player: a query changes nothing in the list.
8. Nobody who can't receive at my site can use up its allowance of queries.

## Other rules
- A silent or withdrawn world keeps its place, its demotions and its share of the quotas until about 63 minutes after its host was last heard from.
- A world may reset exactly at the requested time. One whose only reset has passed counts as never resetting.
- Resets go by the server's calendar as it is at each query, even if it has been set back or forward. Pages may then be short until the hosts announce again.
- A mod that a query both requires and bans is required.
- Each IPv4 address or IPv6 /48 gets 100 queries a second, in bursts of 200.
- Time zones come from the copy of the tz database that's built in, so a change in the law needs a new build.
