# Reviews

## 2027-01-07: independent review

### Bugs found, both fixed

1. **A concert could be lost for good.** With `STET_MEMORY=200M` and the store full of halls,
   tracing the largest hall runs out of memory at every try. It should be played once there's room
   (rule 5). Instead the queue gave up after three days, and the night stayed `not_yet` even after a
   restart with more memory. That was seen on a build with the three days cut to 20 s, and in a scene
   with the real three days. The queue that erases a leaver's reports had the same limit.
2. **One mentor could hold up everyone's concerts.** One set 100 halls of 64 long parallel walls,
   with five players each. Another's class of 20, in the example hall, should have had its reports in
   seconds, and had 4 of them after four minutes. It now has them all in 1.4 s.

### For the owner to decide

The owner has since decided each of these, and NOTES.md has the rules.

- **A ray that meets the joint of two walls is lost.** A back wall from (3000, 0) to (3000, 1000)
  sends an echo from (200, 500) to a seat at (1200, 500). Draw it as two halves that meet at
  (3000, 500), and the seat says "Clear as a bell." Symmetrical halls invite this. The alternative
  is to treat walls that continue in a straight line as one.
- **An invitation can't be withdrawn, and nobody can leave a hall or be removed.** Anyone who has it
  can fill the 50 places with spare accounts. A mentor, who sees every player's panels, can also
  compete under a second account.
- **Anyone may sign up and set halls, and the quotas are for each account.** 17 accounts filled a
  200 MB server in 9 s, after which a player's move got 507. The largest report takes about 2 MB of
  disk, and nothing expires. Turns at the tracer are by account too.
- **`?player=` needs the name as the standings spell it.** "Ann" can log in as "ann", but
  `?player=ann` gets 404. Folding the case here could show the wrong player, since the accounts keep
  apart some names that usual folding joins, such as "ſam" and "sam".

### Tried, with nothing found

- The complaints in 80 halls on a coarse grid, where rays often meet ends and joints, against an
  exact tracer that was written from NOTES.md. All 353 agreed in kind, level and count.
- Odd names, numbers and times, markup in the pictures, a repeated request, the largest body, and a
  deleted account's name taken again.
- A mentor at the quotas: 100 halls of 50 players, with 24 panels each, on a build whose nights
  were 4 s apart. Deleting that mentor after the seventh took 0.5 s, during which other writes wait.
- A kill while 50 of the largest concerts were being traced. All were played after the restart.
- The slowest hall that I could draw, which takes 5 s of the 60 s that a concert is allowed.
- A disk that's full or failing for four days around a concert, with and without a restart.
