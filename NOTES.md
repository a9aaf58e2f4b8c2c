# Notes

## Rules that must always hold
1. My append is accepted exactly when its zone is empty, open or closed, it starts at the write
   pointer, its length is a multiple of the block size, it ends within the zone's capacity, and the
   limits leave room for a zone that it opens.
2. A full or finished zone takes no append until I reset it, so nothing I wrote is overwritten. No
   other command makes it writable.
3. A reset puts the pointer back at the zone's start and makes the zone empty.
4. Only an append or a reset moves a write pointer.
5. The mirror's pointer always lies between the zone's start and its start plus capacity.
6. A rejected command changes no zone and neither limit, never reaches the device, and tells me a
   reason that's true.
7. Each accepted append, open, close, finish, reset and limit reaches the device once, in the order
   that I sent it. So the mirror and the device always go by the same limits.
8. If the device and the mirror differ at the end of a batch, I'm told.
9. There are never more open zones than max-open, nor more active (open or closed) zones than
   max-active. So a limit below the number of zones in use is rejected.
10. I'm refused for a limit only when it really is used up, whatever came before.

## Other rules
- Commands are lower case, and their numbers are unsigned decimals below 2^63.
- A blank line gets no reply, and doesn't begin a batch. A report or a rejected line does begin one.
- A last line needs no newline.
- An append carries no data. It's only a zone, an offset and a length, and the device stores no bytes.
- An append of 0 bytes is accepted at the write pointer of an empty, open or closed zone. It needs no
  room, and changes nothing.
- Any zone can be finished or reset, whatever its state, and doing either twice is harmless.
- No limit stops a close, a finish or a reset.
- A limit may exceed the number of zones, or equal the number in use. No command takes one away.
- Setting a limit to what it already is counts as a change like any other.
- A `limit` is rejected for the first of these: its words, its number, an N of 0, max-open exceeding
  max-active, and last, more zones being open (or active) than N.
- Only memory limits the number of zones, so long as the device is smaller than 2^63 bytes.
- The device keeps the same states and limits by itself.
- If the device refuses a command that the mirror accepted, that command gets no reply. The device's
  status goes to standard error, with the line's number.
- If reading fails partway, the program says so. That batch isn't compared, though its commands got
  `ok`.
- Output that can't be written is only reported once the input ends, unless it's a closed pipe.
