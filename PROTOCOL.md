# The protocol

Each request is one UDP datagram of at most 1,472 bytes, and gets at most one datagram back. If nothing comes, send the same request again.

Numbers are unsigned and big-endian. A `text` is a u8 size and then that many bytes of UTF-8. `mods` is a u8 count and then that many u32 ids of modifications, in any order. A `time` is a u64 of seconds since the start of 1970 in UTC.

Every packet begins with this header:

| Field | Type | |
|-|-|-|
| magic | 4 bytes | `SWB1` |
| kind | u8 | below 128 for a request |
| id | u32 | any number, which the reply repeats. Choose it at random, and ignore replies with another |

Bytes after a request's last field are padding, and are ignored. **A reply is never larger than its request,** and one that would be isn't sent. A datagram without this header, or whose kind is 128 or more, gets no reply.

## Challenge (kind 130)

Every request's first field is a cookie, which shows that the address and port are really yours. A malformed request is refused with code 1, and any other without a good cookie gets a Challenge.

It has one u64, a cookie, and means that nothing was changed, searched or counted against you. Send the request again with that cookie. It's good for any kind of request, for 10 to 20 minutes.

## Hosts

A world is known by the address and port that it announces from, and players are sent there. So announce from the game's own socket. It's shown for three minutes after each new announcement, so send one about every 30 seconds, and when the population changes.

The sequence of a world's latest accepted request counts for three minutes, in which only a higher one changes anything. A **repeat** is that same request again, whatever its id, cookie and padding. It gets Withdrawn again, or Accepted with the world's present next reset and demotion. It doesn't renew the three minutes, so **raise the sequence each time to stay shown,** even if nothing has changed. Any other request with that sequence, or a lower one, gets refusal 5.

Each world may have 10 announcements accepted a second, in bursts of 50. Any more get refusal 8, and change nothing. Repeats and refused ones don't count, and a repeat is never refused for this. Withdrawals aren't limited, and don't refill the allowance.

### Announce (kind 1)

| Field | Type | |
|-|-|-|
| cookie | u64 | from the latest challenge, or 0 at first |
| sequence | u64 | higher in each new request, so that a late one can be told apart. The time in milliseconds will do, raised to one more than the last if it isn't higher |
| name | text | 1 to 64 bytes, with no control characters or direction marks |
| description | text | 0 to 200 bytes, with none of those either. It replaces the last, so an empty one clears it |
| population | u16 | may be over the capacity |
| capacity | u16 | |
| season | u8 | 0 spring, 1 summer, 2 autumn, 3 winter |
| mods | mods | those installed |
| repeat | u8 | how the world resets, from the table below. If it's 0, the request ends here |
| days | u16 | only if repeat is 2. At least 1 |
| year, month, day | u16, u8, u8 | the local date of the next reset, or of any earlier one, in 1971 to 9998 |
| hour, minute | u8, u8 | its local time |
| zone | text | an IANA name, such as `Europe/Stockholm` or `UTC` |

| Repeat | The world resets |
|-|-|
| 0 | never |
| 1 | once |
| 2 | every so many days |
| 3 | monthly on that date, or on the last day of a shorter month |
| 4 | monthly on that weekday, such as the first Thursday. The day has to be 28 or less |
| 5 | monthly on the last such weekday. The date has to be one |

A monthly reset takes its day from the date that's given. So for one on the 31st, give a 31st, and not the last day of a shorter month.

A reset keeps its local time through summer time. As in iCalendar, a 02:30 that the clocks skip means 03:30, and one that they repeat means the first.

### Withdraw (kind 2)

It has a cookie and a sequence, as above, and hides the world at once. The reply is Withdrawn (kind 132), with no fields, even if the world wasn't listed. Either way, its sequence counts for three minutes. For an unlisted world that takes a share of the quotas behind codes 6 and 7. If there's none to spare, the reply is the same, and the sequence isn't remembered.

### Accepted (kind 129)

| Field | Type | |
|-|-|-|
| next reset | time | as the server calculated it, or 0 if there's none |
| demoted | u8 | 1 if the world is now demoted, and else 0 |

Between any two announcements, the population may change by 20, and by one more for every two seconds. Any more is a jump, which demotes the world for 30 minutes. A jump counts once: later announcements aren't compared with those before it. It may fall freely for five minutes from a withdrawal, or from the first announcement after a scheduled reset.

A world has a **grace** from five minutes before a scheduled reset until ten minutes after it. To earn it, announce that reset as your next at least ten minutes ahead, and no different one between then and the start of the grace. Once it has begun, neither a new schedule nor a withdrawal ends it. During it, no change of population is a jump, though a demotion that's already running goes on. Later announcements are compared with the last one made in the grace, and with none before that.

## Players

### Query (kind 3)

Pad it to between 1,200 and 1,472 bytes. The larger it is, the more matches fit in the reply. A list of mods holds 255 ids, and its two lists may have 340 between them, which leaves room for a marker.

| Field | Type | |
|-|-|-|
| cookie | u64 | from the latest challenge, or 0 at first |
| party | u16 | how many free slots a world needs, at least 1 |
| until | time | a world mustn't reset before this. Send 0 if it doesn't matter. One after the year 9999 may be refused |
| seasons | u8 | the sum of those that will do: 1 spring, 2 summer, 4 autumn, 8 winter. At least one |
| required | mods | a world has to have all of these |
| others rule | u8 | what else it may have: 0 for anything but the next list, 1 for nothing but the next list |
| others | mods | so rule 0 with no ids allows anything, and rule 1 with no ids allows nothing else |
| order | u8 | 0 for the first announced first, 1 for the highest population first, and 2 for the latest last reset first |
| least | u16 | a world needs at least this many players |
| since | time | a world's last reset has to be at or after this, so one with none doesn't match. Send 0 if it doesn't matter. One after the year 9999 may be refused |
| marker | u8 size, and bytes | empty at first, and then the last page's |

### Page (kind 131)

| Field | Type | |
|-|-|-|
| marker | u8 size, and bytes | empty on the last page |
| count | u8 | |
| matches | | that many of the following |

| Field | Type | |
|-|-|-|
| family | u8 | 4 or 6 |
| address | 4 or 16 bytes | |
| port | u16 | |
| name | text | |
| description | text | from the latest accepted announcement. It may be cut, as below |
| population | u16 | |
| capacity | u16 | |
| season | u8 | |
| mods | mods | in ascending order |
| next reset | time | or 0 if there's none |
| last reset | time | or 0 if there's none |
| demoted | u8 | 1 if the world was demoted when the search began, and else 0 |

**Pad a query to at least 1,372 bytes to be sure of whole descriptions.** With less, a world that has over 212 mods may not fit even on a page of its own. Its description is then cut, and ends in "…" (U+2026, three bytes), after as many whole characters as then fit, for which there are always at least 25 bytes. One that fits is sent as it is.

A world's **last reset** is the latest one that has passed, out of those in its current schedule, counting from the date that was given, and those that were in its schedule when their time came, even if its host was silent or had withdrawn then. So announcing the next date doesn't lose it, but a reset that was moved or cancelled a minute or more beforehand doesn't count. A reset at this very instant is still the next one. A world that's forgotten starts over, as they all do when the server restarts.

If an announcement moves or cancels the next reset less than a minute before it's due, or at that instant, it still counts toward the last reset once its time has passed. Until then, it doesn't affect the last reset. The next reset goes by the new schedule at once.

For the next page, send the same query, with the same `order`, `least` and `since` too, and this page's marker. The cookie, the padding and the id may differ. A marker can be used again, and from any address with that address's cookie, until an hour after the search's first page.

**Only an empty marker means that the search is over.** The work for one page is limited, so in a large list a page can be short, or have no matches at all.

Worlds come in the order that was asked for, and ties go to the one that was first announced. In order 2, worlds with no last reset come after those with one. Worlds that were demoted when the search began come after all the others, and among themselves follow the same order.

A search ranks each world by one value throughout. That's one that the world had in the minute before the first page, or, if it was listed later, the first that it had. What a match shows, and whether it matches, go by the latest, so a page may look a little out of order.

## Refused (kind 255)

It has one u8. Where several of these apply, it may be any of them.

| Code | Meaning |
|-|-|
| 1 | The request is cut short, has a value out of range, or is of an unknown kind |
| 2 | The query isn't padded to 1,200 bytes |
| 3 | The marker is damaged, has expired, is for another query, or is from before the server restarted. Start over |
| 4 | The time zone is unknown |
| 5 | A higher sequence, or a different request with this one, was accepted for this world in the last three minutes |
| 6 | The list is full |
| 7 | This IPv4 address, or IPv6 /48, has as many worlds as it may |
| 8 | This IPv4 address, or IPv6 /48, is sending too many queries, or this world too many announcements. Wait a second, and send it again, or a newer one |
