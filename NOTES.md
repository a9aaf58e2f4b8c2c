# Notes

## Open questions
- **Where does a finish leave the write pointer?** SPEC.md doesn't say. Here it stays where it was,
  so it still shows how much was written. Many real devices move it to the zone's end.
- **Is an append of 0 bytes a mistake?** It meets SPEC.md's three conditions, so it's accepted at the
  write pointer of an empty or open zone, and changes nothing.
- **May the capacity equal the zone size?** SPEC.md says "smaller", so equal is refused, though some
  real devices are built that way.
- **Should an append carry data?** SPEC.md never reads any back, so an append is only a zone, an
  offset and a length, and the device stores no bytes.
- **Should a batch be compared if the input fails partway?** SPEC.md only says "after each batch".
  Here that batch never ended, so it isn't compared, though its commands got `ok`. The program says
  that reading failed, and exits with 2. Comparing first could show a mismatch that's now missed.
- **Is a last line with no newline a command?** Here it is. So if the sender dies partway through
  `reset 12`, zone 1 may be reset, with `ok` and exit code 0. Rejecting such a line would prevent
  that, but would also reject the last line of a file that just lacks its newline.
- **Should a pointer outside its zone's capacity be a `mismatch`?** SPEC.md suggests a guard, so it's
  a panic, with exit code 101, that names neither the zone nor the pointer. The device in zonedev/
  never reports one, but one whose finish moved the pointer to the zone's end would.

## Rules that must always hold
1. My append is accepted exactly when its zone is empty or open, it starts at the write pointer, its
   length is a multiple of the block size, and it ends within the zone's capacity.
2. A full or finished zone takes no append until I reset it, so nothing I wrote is overwritten.
3. A reset puts the pointer back at the zone's start and makes the zone empty.
4. The mirror's pointer always lies between the zone's start and its start plus capacity.
5. A rejected command changes nothing, never reaches the device, and tells me a reason that's true.
6. Each accepted command reaches the device once, in the order that I sent it.
7. If the device and the mirror differ at the end of a batch, I'm told.

## Other rules
- Any zone can be finished or reset, whatever its state, and doing either twice is harmless.
- Any number of zones may be open at once.
- A blank line gets no reply, and doesn't begin a batch. A rejected line does begin one.
- Commands are lower case, and their numbers are unsigned decimals below 2^63.
- The device must be smaller than 2^63 bytes. Only memory limits the number of zones, and running out
  of it ends the program.
- If the device refuses a command that the mirror accepted, that command gets no reply. The device's
  status goes to standard error, with the line's number.
- Output that can't be written is only reported once the input ends, unless it's a closed pipe.
