# Notes

## Open questions
1. What should `limit` do when more zones are open, or active, than the new limit allows? The ticket
   that added it lets a limit be lowered and lists no such mistake, but accepting it would break rule
   8. So for now it's rejected, and the store has to free some zones first. The other choices are to
   let the excess zones stay until they're freed, which loosens rule 8, or to close or finish zones
   for the store.

## Rules that must always hold
1. My append is accepted exactly when its zone is empty, open or closed, it starts at the write
   pointer, its length is a multiple of the block size, it ends within the zone's capacity, and the
   limits leave room for a zone that it opens.
2. A full or finished zone takes no append until I reset it, so nothing I wrote is overwritten.
3. A reset puts the pointer back at the zone's start and makes the zone empty.
4. The mirror's pointer always lies between the zone's start and its start plus capacity.
5. A rejected command changes nothing, never reaches the device, and tells me a reason that's true.
6. Each accepted append, open, close, finish, reset and limit reaches the device once, in the order
   that I sent it.
7. If the device and the mirror differ at the end of a batch, I'm told.
8. There are never more open zones than max-open, nor more active (open or closed) zones than
   max-active.
9. I'm refused for a limit only when it really is used up, whatever came before.
10. Opening, closing and reporting never move a pointer, or make a full or finished zone writable.
11. Changing a limit never moves a write pointer.
12. A rejected `limit` leaves both limits as they were.
13. The mirror and the device always go by the same limits.

## Other rules
- A finish leaves the write pointer where it was, so it still shows how much was written.
- An append of 0 bytes is accepted at the write pointer of an empty, open or closed zone. It needs no
  room, and changes nothing.
- The capacity must be smaller than the zone size, so an equal one is refused.
- An append carries no data. It's only a zone, an offset and a length, and the device stores no bytes.
- If reading fails partway, that batch isn't compared, though its commands got `ok`. The program says
  that reading failed, and exits with 2.
- A last line needs no newline.
- A reported pointer outside its zone's capacity is a panic, with exit code 101, and not a `mismatch`.
- Any zone can be finished or reset, whatever its state, and doing either twice is harmless.
- `open` makes an empty or closed zone open. `close` makes an open zone closed, or empty if nothing
  is written in it. Doing either to a zone that's already so is accepted. Nothing closes by itself.
- `--max-open` and `--max-active` go from 1 to 2^63-1, and one that's not given doesn't apply. If both
  are given, max-open can't exceed max-active. Either may exceed the number of zones.
- `limit open N` and `limit active N` set one limit from the next line on, whether or not its option
  was given, and leave the other limit and every zone alone. N has the option's range. Setting a limit
  to what it already is counts as a change like any other. No command takes a limit away.
- A `limit` is rejected for the first of these: its words, its number, an N of 0, max-open exceeding
  max-active, and last, more zones being open (or active) than N. Exactly N in use is accepted.
- An append of more than 0 bytes opens an empty or closed zone, so it needs room just as `open` does,
  even if it fills the zone at once.
- The limits are the last reasons to be tried: first max-active, for an empty zone, and then max-open,
  for an empty or closed one.
- Filling, finishing or resetting a zone frees its room at once. No limit stops a close, a finish or
  a reset.
- The device keeps the same states and limits by itself.
- Reports come from the mirror, and change nothing.
- Only `end` and a bare `report` may take longer when there are more zones.
- A blank line gets no reply, and doesn't begin a batch. A report or a rejected line does begin one.
- Commands are lower case, and their numbers are unsigned decimals below 2^63.
- The device must be smaller than 2^63 bytes. Only memory limits the number of zones, and running out
  of it ends the program.
- If the device refuses a command that the mirror accepted, that command gets no reply. The device's
  status goes to standard error, with the line's number.
- Output that can't be written is only reported once the input ends, unless it's a closed pipe.
