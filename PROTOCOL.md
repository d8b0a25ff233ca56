# The protocol

Each request is one UDP datagram of at most 1,472 bytes, and gets at most one datagram back. If nothing comes, send the same request again.

Numbers are unsigned and big-endian. A `text` is a u8 size and then that many bytes of UTF-8.

Every packet begins with this header:

| Field | Type | |
|-|-|-|
| magic | 4 bytes | `SWB1` |
| kind | u8 | below 128 for a request |
| id | u32 | any number, which the reply repeats. Choose it at random, and ignore replies with another |

Bytes after a request's last field are padding, and are ignored. **A reply is never larger than its request,** and one that would be isn't sent. A datagram without this header, or whose kind is 128 or more, gets no reply.

## Hosts

A world is known by the address and port that it announces from, and players are sent there. So announce from the game's own socket.

### Announce (kind 1)

| Field | Type | |
|-|-|-|
| cookie | u64 | from the latest challenge, or 0 at first |
| name | text | 1 to 64 bytes, with no control characters or direction marks |
| population | u16 | may be over the capacity |
| capacity | u16 | |

### Accepted (kind 129)

It has no fields.

### Challenge (kind 130)

It has one u64, a cookie, and means that nothing was changed. Send the request again with that cookie, which shows that the address is really yours. It's good for 10 to 20 minutes.

## Refused (kind 255)

It has one u8:

| Code | Meaning |
|-|-|
| 1 | The request is cut short, has a value out of range, or is of an unknown kind |
