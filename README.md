# Survival World Browser

A UDP server list that finds game worlds with room for a whole party. PROTOCOL.md has the packets.
