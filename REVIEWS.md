# Reviews

## 2027-01-07: the whole program, after `limit` was added (a59bd2f)

**No bug found.**

Tried on the built program:
- The given cases, and 2,000 generated sessions (600,000 replies) against a separately written model,
  with every kind of rejection, changing limits, odd block sizes and numbers around 2^63. All agree,
  but for the one old case that the ticket replaced.
- Bad and repeated options. Tabs, CR LF, a byte order mark, NUL, bad UTF-8, a 200 MB line, a line sent
  in pieces, and the program's own output as its input.
- A terminal, sockets, closed and non-blocking streams, a slow reader, a full disk and a reset
  connection.
- Killing and stalling the device's process, signalling the program, running it through a link,
  removing its files while it runs, and eight copies at once.
- 150 million zones (12 s), and three million lines (14 MB of memory). `limit` takes no longer on 10
  million zones than on 1,000.

### For the owner to decide
These are all as README.md or NOTES.md describes them.

1. **A limit can't be lowered below what's in use** (NOTES.md's open question). After `open 0` and
   `open 1`, `limit open 1` gets `rejected bad-limit: 2 zones are open, …`. The old limit stays, so
   `open 2` and `open 3` then get `ok`. So a store can't try out having its share cut while it's busy.
   The ticket says that N may be lower, and doesn't list this mistake, but accepting it would break
   the earlier rule that no limit is ever exceeded.
2. **Lost replies aren't reported until the input ends.** With its output on /dev/full and its input
   held open, the program keeps running and says nothing. It exits with 101 once the input is closed.
   A store that waits for each reply would wait forever, though it's unlikely to use a file for them.
3. **`end` doesn't compare the limits.** In a scratch copy whose device ignores new limits,
   `limit open 1`, `open 0`, `open 1`, `end` gave `matched`. The mirror still refused `open 1`, so no
   reply was wrong. An ignored raise ended with exit code 3 once it was needed. The committed device
   does take its limits, so this only matters if it's changed or replaced.

Two more gaps were tried, which the owner has already settled as rules: `reset 12` cut short to
`reset 1` at the end of the input resets zone 1, and a failed read leaves its batch uncompared.
