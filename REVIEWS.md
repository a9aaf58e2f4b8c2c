# Reviews

## 2027-01-07: the whole program, after `limit` was added (a59bd2f)

**No bug found.**

Tried on the built program:
- The given cases, and 2,000 generated sessions (600,000 replies) against a separately written model,
  with every kind of rejection, changing limits, odd block sizes and numbers around 2^63. All agree,
  but for the one old case that the ticket replaced.
- Bad and repeated options. Tabs, CR LF, a byte order mark, NUL, bad UTF-8, a 200 MB line, a line sent
  in pieces, and the program's own output as its input.
- A terminal, sockets, closed and non-blocking streams, a slow reader, a full disk and a reset
  connection.
- Killing and stalling the device's process, signalling the program, running it through a link,
  removing its files while it runs, and eight copies at once.
- 150 million zones (12 s), and three million lines (14 MB of memory). `limit` takes no longer on 10
  million zones than on 1,000.

### For the owner to decide
These are all as README.md or NOTES.md describes them.

1. **A limit can't be lowered below what's in use** (NOTES.md's open question). After `open 0` and
   `open 1`, `limit open 1` gets `rejected bad-limit: 2 zones are open, …`. The old limit stays, so
   `open 2` and `open 3` then get `ok`. So a store can't try out having its share cut while it's busy.
   The ticket says that N may be lower, and doesn't list this mistake, but accepting it would break
   the earlier rule that no limit is ever exceeded.
2. **Lost replies aren't reported until the input ends.** With its output on /dev/full and its input
   held open, the program keeps running and says nothing. It exits with 101 once the input is closed.
   A store that waits for each reply would wait forever, though it's unlikely to use a file for them.
3. **`end` doesn't compare the limits.** In a scratch copy whose device ignores new limits,
   `limit open 1`, `open 0`, `open 1`, `end` gave `matched`. The mirror still refused `open 1`, so no
   reply was wrong. An ignored raise ended with exit code 3 once it was needed. The committed device
   does take its limits, so this only matters if it's changed or replaced.

Two more gaps were tried, which the owner has already settled as rules: `reset 12` cut short to
`reset 1` at the end of the input resets zone 1, and a failed read leaves its batch uncompared.

## 2027-01-07: a second look, where the review above didn't go (76c95ff)

**No bug found.**

Tried on the built program:
- All 8,999 states that three zones of two blocks can reach, with each limit unset or from 1 to 4. From
  each, about 90 commands, good and bad, each followed by `end`. That's 811,113 pairs, run with a block
  size of 3 and again with 2^59+1. Every reply and exit code agrees with a separately written model.
- Ways to write a number or an option (`010`, `0x10`, `4k`, 2^64+1, `--max-open=`), bare CR, form feed,
  no-break space, comments, and a line of ten million words.
- Ways to start it: through the PATH, from oddly named or deleted folders, with no environment, one
  core, few descriptors, signals ignored or blocked, and from a thread that then exits. A renamed
  program, a damaged device library, or a folder with `$ORIGIN` in its name stops it with a message
  and exit code 2.
- Long sessions: five idle minutes, suspending and resuming, hanging up under nohup, and 10,000
  batches on 100,000 zones (about 25 MB, and no descriptor leaks). Killing it leaves no device running.
- A reader that starts up to 70 s late, on a pipe, a socket or a terminal. No reply is lost.
- A scratch copy whose Go device moves pointers, changes states, leaves out a zone, refuses, panics or
  prints. Each fault ends as README.md says, and what the device prints stays out of the replies.

### For the owner to decide
The three points above are still open. These are new, and none breaks a stated rule.

4. **Small batches are slow on a large device.** On 100,000 zones, 20,000 appends take 0.1 s as one
   batch, and 167 s with an `end` after each. README.md gives the cost of an `end`, which compares every
   zone, even untouched ones. A store that ends a batch at every commit would feel it.
5. **A store that sends a whole large batch before reading any reply hangs.** Over pipes, 14,000
   appends went through, but with 16,000 each side waited for the other, with no message. Nothing is
   lost once the store reads. Any filter on pipes does this, and README.md suggests waiting for each
   reply in turn, but it doesn't warn that the other way only works for smaller batches.
6. **The worst device fault gets the least helpful message.** In the scratch copy, a pointer that's one
   block off got a `mismatch` with its zone and both pointers, and exit code 3. One that's a byte past
   the capacity got `The function doesn't meet its claim clause`, a stack trace and 101, which is also
   the code for lost output. README.md and NOTES.md say so, and the committed device never does it.
