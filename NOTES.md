# Notes

## Open questions
- **Which port is the offending one?** A bouncing address is seen on two or more, and SPEC.md
  doesn't say. Suspending whichever saw it last would cut off the real station half of the time, so
  the port where the address had settled is spared, and a port that takes it away is suspended.
  An impostor who takes an address while its owner is silent, and keeps using it for the settle
  time, looks just like a station that has moved, and is then the one that's spared.
- **How much bouncing is too much, and how long is a suspension?** SPEC.md gives no numbers, so
  they're settings, as are the table's size and the age at which a station is forgotten.

## Rules that must always hold
1. A frame never leaves by the port that it entered.
2. A frame never crosses into another virtual network, on this switch or the next one.
3. A frame for a known station leaves by at most one port: the one where it was last heard.
4. A full table causes flooding, and never misdelivery. A silent station gives up its place.
5. An address that keeps bouncing gets the offending port suspended, and not the station's own. A
   suspended port carries nothing in or out.
6. A frame arrives as it was sent, apart from its tag.
7. Handling a frame never allocates, and no frame, however malformed, crashes the switch.
