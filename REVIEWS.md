# Reviews

## 2027-01-08: third review, where the second didn't look

No new bug was found. The second review's was still there: a built panel named `.\screen` couldn't
be taken down. That has since been fixed. The owner has also decided both reviews' questions, and
NOTES.md has the rules.

### For the owner to decide

I saw each of these. An owner could have wanted them, but they could hurt a player.

- **A copy of the hall gets around the allowance of rehearsals (rule 12).** In the example hall with
  `rehearsals_per_day` 0, ann read the brief, and a second account set ten copies of it that allowed
  10 a day. She entered those, and had 100 rehearsals in 0.4 s. Her real concert's seats then said
  exactly what the copy's had. Her mentor sees none of this. A classmate could set the copies, so a
  join code wouldn't stop it.
- **One request by a mentor can erase a class's week.** Just after joining, mia sent `DELETE /me`
  with no password, and got 204. A second later, ann's first concert was gone, with six nights still
  to play. No password is needed in the first ten minutes after a login, which neither README.md nor
  NOTES.md says. Nor is there a route to change a password that has got out.
- **A token can end before the 30 days that NOTES.md promises.** After bob logged in 20 more times,
  as a script might, his first token got 401. An account keeps only 20.
- **A journal that's cut short after a crash is taken as it is.** With half of it cut off after a
  kill, the server started without the accounts that it had saved, and only its log said that
  anything was amiss. After a clean stop, it refuses to start. README.md doesn't mention backups.
- **A repeated build can describe panels that are down (rule 13).** Ann built sail under an
  `idempotency-key`, took it down, and sent the build again under that key. She got the first reply,
  200 with sail, and had no panels. That's how such keys usually work.
- **A floor plan can be misread.** With rows 90 cm apart in the example hall, the name A1 starts 26
  cm short of B1's mark, in letters 42 cm high, so it runs onto that seat. A title of 107 characters
  pushes "rehearsal 1 for night 1" off the page. I read both from the SVG's numbers, with no
  renderer.

### Tried, with nothing found

- The checks that README.md says are only tested, against an exact model: 2,500 briefs and 26,960
  `PUT`s, on coarse grids at both corners of the floor. Every refusal, cost and count agreed.
- A week in 18 halls, on a build whose nights were 4 s apart, while players were removed, deleted
  their accounts and entered again, and a hall and a mentor were deleted. It had three kills, a
  SIGTERM, a pause and an outage of two nights. No removed account got back in, no report changed,
  the 643 concerts agreed with the standings, and all 1,873 rehearsals were played.
- Each data file removed, cut short or with a bit changed, after a kill and after a clean stop. But
  for the case above, the server refused to start, or gave the same answers to what I asked. Also a
  second server on the same folder, a folder reached by a link, and one replaced while in use.
- A server whose memory was full. Panels still came down, players, halls and accounts were removed,
  and a concert was played for all 48 players. Logins worked with `STET_MEMORY=200M`. With 100M they
  got 503, as the log warns.
- Twelve players reading the largest reports while they were removed and their hall was deleted.
- The output of `stet release` beside that of `stet build`, for every seat and night of the example
  hall. They were the same, and each picture's paths and words were those of its report.
- Misspelled, doubled and null fields, odd decimals, the largest brief escaped and indented, odd
  join codes, and repeats under an `idempotency-key` across a kill. Each oddly named player who
  could join could also be removed, and each picture with odd names was well-formed XML.

## 2027-01-07: second review, after rehearsals and building

### Bug found, and since fixed

1. **A build can put up a panel that can't be moved or taken down.** It takes an unusual name.
   - Input: in the hall of the building ticket's cases, with `rehearsals_per_day` 1, ann rehearses
     `{"panels": {".\\screen": {"kind": "absorber", "from": {"x": 2300, "y": 50}, "to": {"x": 2300, "y": 950}}}}`
     and builds it. Then she sends `DELETE /halls/:id/panels/.%5Cscreen`, or a `PUT` there.
   - Right answer: 200, since the ticket says that built panels "can be moved or taken down one by
     one", and NOTES.md allows the name. Or else 400 for the rehearsal, as for `.` and `..`.
   - What it did: the rehearsal got 201 and the build 200, but `DELETE` and `PUT` got 400 `odd_path`,
     however the name was escaped. The panel held 90 of her 120, so sail got `over_budget`, and night
     1 was played with it. Only building another rehearsal gets rid of it, and she had none left.
   - The names `left\.`, `a\..\b`, `..;`, `.;1` and `a;..` do the same. So does U+FFFD alone, with 404.

### For the owner to decide

I saw each of these. They follow NOTES.md, but could hurt a player.

- **A build can be refused for moves,** which is the open question in NOTES.md. With 1 move a day, a
  rehearsal of two panels is accepted and uses the allowance, and its build gets 409 `out_of_moves`.
  The message is "you've made your moves for this concert", though she has made none. Likewise, a
  player with no panels who rehearses 25 is told "you have 24 panels".
- **A new account gets a new allowance.** Ann used her day's rehearsal, deleted her account, joined
  as "ann" again, entered by the same invitation and rehearsed again. Before night 1 that costs her
  nothing, and the standings look the same.
- **A class's rehearsals can wait behind another mentor's.** Turns are by rehearsal, however long
  each takes. 20 in the example hall took 0.02 s alone. With another mentor's 100 waiting, in halls
  of 64 long walls, 40 took 32 s.
- **One centimeter at a joint can lose an echo, or double it.** The flute at (200, 500) echoes at
  (1200, 500) off a back wall at x = 3000, drawn in two halves. With their joint at (2999, 500), the
  seat says "Clear as a bell", and at (3001, 500) it counts two echoes. A mentor who cuts a slanting
  wall often has to round like that, and gets no warning. The echo is also lost if a wall outside
  the hall ends on that point.
- **A concert from before joints reflected can contradict itself.** After an upgrade, one reply had
  a seat say "Clear as a bell", with no complaint, beside a `heard` that showed an `echo` at 105 ms.
- **A short join code is no protection.** The code `1234` was found by counting up, in 0.12 s.

### Tried, with nothing found

- `heard` and the kinds of complaint in 159 halls on a coarse grid, against an exact tracer that was
  written from NOTES.md. All 3,252 sounds agreed in delay, level and bounces, with 211 bounces at
  joints. Each hall's rehearsal was built, and matched its concert.
- A week of 24 callers who rehearsed, built and moved panels at once as 8 players, through 9 kills,
  on a build whose nights were 4 s apart. The builds, moves, concerts and standings all agreed.
- On that build, 100 halls of 50 players who each built 24 long-named panels. Deleting their mentor
  after the seventh night took 0.3 s.
- Odd names for players and seats, markup in the pictures, odd rehearsal numbers and bodies, a
  repeated build, `?player=` as a player and as the mentor, and README.md's example.
- Ten rehearsals of 64 walls and 300 seats with `STET_MEMORY=64M`, and 50 callers at once reading
  seats that each heard about 2,500 sounds.
- Data from before joints and rehearsals, opened by today's server.

## 2027-01-07: independent review

### Bugs found, both fixed

1. **A concert could be lost for good.** With `STET_MEMORY=200M` and the store full of halls,
   tracing the largest hall runs out of memory at every try. It should be played once there's room
   (rule 5). Instead the queue gave up after three days, and the night stayed `not_yet` even after a
   restart with more memory. That was seen on a build with the three days cut to 20 s, and in a scene
   with the real three days. The queue that erases a leaver's reports had the same limit.
2. **One mentor could hold up everyone's concerts.** One set 100 halls of 64 long parallel walls,
   with five players each. Another's class of 20, in the example hall, should have had its reports in
   seconds, and had 4 of them after four minutes. It now has them all in 1.4 s.

### For the owner to decide

The owner has since decided each of these, and NOTES.md has the rules.

- **A ray that meets the joint of two walls is lost.** A back wall from (3000, 0) to (3000, 1000)
  sends an echo from (200, 500) to a seat at (1200, 500). Draw it as two halves that meet at
  (3000, 500), and the seat says "Clear as a bell." Symmetrical halls invite this. The alternative
  is to treat walls that continue in a straight line as one.
- **An invitation can't be withdrawn, and nobody can leave a hall or be removed.** Anyone who has it
  can fill the 50 places with spare accounts. A mentor, who sees every player's panels, can also
  compete under a second account.
- **Anyone may sign up and set halls, and the quotas are for each account.** 17 accounts filled a
  200 MB server in 9 s, after which a player's move got 507. The largest report takes about 2 MB of
  disk, and nothing expires. Turns at the tracer are by account too.
- **`?player=` needs the name as the standings spell it.** "Ann" can log in as "ann", but
  `?player=ann` gets 404. Folding the case here could show the wrong player, since the accounts keep
  apart some names that usual folding joins, such as "ſam" and "sam".

### Tried, with nothing found

- The complaints in 80 halls on a coarse grid, where rays often meet ends and joints, against an
  exact tracer that was written from NOTES.md. All 353 agreed in kind, level and count.
- Odd names, numbers and times, markup in the pictures, a repeated request, the largest body, and a
  deleted account's name taken again.
- A mentor at the quotas: 100 halls of 50 players, with 24 panels each, on a build whose nights
  were 4 s apart. Deleting that mentor after the seventh took 0.5 s, during which other writes wait.
- A kill while 50 of the largest concerts were being traced. All were played after the restart.
- The slowest hall that I could draw, which takes 5 s of the 60 s that a concert is allowed.
- A disk that's full or failing for four days around a concert, with and without a restart.
