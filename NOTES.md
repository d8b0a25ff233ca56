# Notes

## Open questions about the spec
- **What is a season?** It's taken to be the game's spring, summer, autumn or winter, and not a numbered content season.
- **Do preferences filter or rank?** They filter. A world that misses one isn't shown.
- **Can a fall in population be an implausible jump?** Yes, unless a reset or a withdrawal explains it. So a host that crashes with many players on it is demoted for a while.
- **Must paging survive a restart of the list?** It's taken not to. Nothing is saved, hosts announce again, and an old marker is refused so that the player knows to start over.

## Rules that must always hold
1. A world that keeps matching appears exactly once as I page through, even while others come and go, and even if it's demoted or forgiven meanwhile.
2. I'm never shown a world that lacks room for my whole party.
3. I'm never shown a world that resets before the date that I asked for.
4. No reply is larger than the request that it answers.
5. A host whose population jumps implausibly comes after the honest ones.
6. Nobody else can list, change or withdraw my world.
7. The server keeps no session for a player: a query changes nothing in the list.
