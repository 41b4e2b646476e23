# A Hall for Every Seat

This is an HTTP service for a weekly game in which acoustics trainees compete to improve the same
awkward concert hall. A mentor describes the hall. Each day, every player moves a few reflecting or
absorbing panels in their own copy of it. Each night, the service traces the concert through up to
two bounces, and every seat that heard weak sound or a late echo complains, and shows the path that
caused it. A seat with no complaint is contented. The player with the most contented seats over the
seven nights wins.

## What a mentor puts in a brief

Any member can be a mentor, by sending a `brief` to `POST /halls`. The reply has an invitation to
pass on to the players. The concerts are 24 hours apart, and begin at `first_concert`, or in 24 hours
if that's left out. Neither the brief nor the times can be edited afterwards. examples/hall.json is
a whole example.

A position has an `x` and a `y` in whole centimeters, from 0 to 10,000.

| Field | What it says |
|-|-|
| `title` | This is the hall's name. |
| `walls` | There are up to 64. Each has a `name`, runs `from` one position `to` another, and sends back `reflects_percent` of the sound's energy, or 80% if that's left out. |
| `seats` | There are 1 to 300. Each has a `name`, and is `at` a position. |
| `program` | It has seven evenings, with 1 to 4 `performers` each. A performer has a `name`, is `at` a position, and plays at `level_db` from 1 m away, or at 90 dB if that's left out. |
| `budget` | This whole number is the most that each player's standing panels may cost. |
| `price_per_meter` | It gives the prices of a `reflector` and an `absorber`, for each started meter. |
| `moves_per_day` | A player may change this many panels between two concerts, from 1 to 24. It's 3 if it's left out. |
| `rehearsals_per_day` | A player may try out this many layouts between two concerts, from 0 to 10. It's 0 if it's left out. |
| `limits` | Sound is weak if all that arrives within `echo_after_ms` of the first sound adds up to less than `weak_below_db`. A reflection is an echo if it's later than that, and stronger than `echo_above_db`. |

A straight wall may be drawn in pieces, as for doors and window bays. Where exactly two walls share
an end and continue in exactly one straight line, their joint reflects a ray once. It counts as the
wall with the higher `reflects_percent`, or as the one listed first if they're equal. A free end, a
panel's end, a corner and a point that a third wall touches all block a ray, and reflect nothing.

## Playing a night

You need `stet`, bash, curl (7.82 or later) and jq, and port 8080 has to be free. Run these commands
from the top of the project. The first build takes a minute or two, and the rest about 15 seconds.

```sh
# Build the server, and start it on an empty folder.
stet build
work=$(mktemp -d)
DATA=$work/data tmp/main > $work/log 2>&1 &
server=$!
until curl -fs localhost:8080/healthz > /dev/null; do sleep 1; done

# call TOKEN METHOD PATH [BODY]
call() { curl -sS -X "$2" "localhost:8080$3" ${1:+-H "authorization: Bearer $1"} ${4:+--json "$4"}; }
mia=$(call "" POST /join '{"name":"mia","password":"a long password"}' | jq -r .token)
ann=$(call "" POST /join '{"name":"ann","password":"another password"}' | jq -r .token)

# Mia sets a hall whose first concert is in ten seconds, and Ann enters by its invitation.
hall=$(call $mia POST /halls "$(jq '.first_concert = (now + 10 | todate)' examples/hall.json)")
at=/halls/$(echo "$hall" | jq -r .id)
call $ann POST /entries "$(echo "$hall" | jq '{invitation}')" | jq -r '"Ann plays in \(.brief.title)."'

# She rehearses with a drape, reads the score, and builds that rehearsal for the concert.
drape='{"kind":"absorber","from":{"x":3000,"y":2350},"to":{"x":3450,"y":1720}}'
call $ann POST $at/rehearsals "{\"panels\":{\"drape\":$drape}}" | jq -c .
sleep 1
call $ann GET $at/rehearsals/1 | jq -c .score
call $ann POST $at/rehearsals/1/build | jq -c '{cost, budget_left, moves_left}'

# After the concert, she hears from row D, sees the standings and saves the floor plan.
sleep 12
call $ann GET $at/concerts/1 | jq -r '.seats[] | select(.seat[:1] == "D") | "\(.seat): \(.says)"'
call $ann GET $at/standings | jq -c '.players[] | {rank, player, contented_seats}'
call $ann GET $at/concerts/1/plan.svg > $work/night-1.svg
kill $server
```

They print the lines below. Open `$work/night-1.svg` in a browser to see each complaint's path, and
hover over a seat to read what it said.

```text
Ann plays in The Old Corn Exchange.
{"number":1,"night":1,"moves_needed":1,"rehearsals_left":2}
{"contented_seats":30,"complaints":14}
{"cost":80,"budget_left":220,"moves_left":2}
D1: Even the quiet parts reached me.
D2: I could barely hear the soprano, with the north pillar in the way.
D3: I heard the soprano blurred by a slap off the north apse.
D4: I forgot about the hall and just listened.
D5: I'll ask for this seat again.
D6: I could barely hear the soprano, with the south pillar in the way.
D7: I heard every note.
{"rank":1,"player":"ann","contented_seats":30}
```

## The routes

| Route | What it does |
|-|-|
| `POST /join`, `/login` | They make an account or log in to one, given a `name` and a `password`. Send the reply's token as a bearer with every other request. |
| `POST /logout` | It ends the token that it's sent with. |
| `DELETE /me` | It deletes your account, given its `password`. A mentor first has to delete any hall that has players. |
| `POST /halls`, `DELETE /halls/:id` | A mentor sets a hall, or deletes it along with its players' work. |
| `POST /entries` | A player enters a hall by its `invitation`. |
| `POST /halls/:id/invitation` | The mentor replaces the invitation. Those who have entered stay. |
| `DELETE /halls/:id/players/:name` | The mentor removes a player and their work, for good. |
| `GET /halls`, `/halls/:id` | They list your halls, and show one's brief and concert times. |
| `PUT`, `DELETE /halls/:id/panels/:name` | A player puts up, moves or takes down a panel, which is written like the drape above. |
| `GET /halls/:id/panels`, `/halls/:id/plan.svg` | They show your panels for the coming concert, with the budget and moves left, or draw them. |
| `GET /halls/:id/concerts/:night` | It shows what each seat said on night 1 to 7, with levels, delays and paths. `?seat=D3` shows one seat, with every sound that it `heard`. |
| `GET /halls/:id/concerts/:night/plan.svg` | It draws that concert. `?seat=D3` draws just one seat's paths. |
| `POST /halls/:id/rehearsals` | It tries a whole layout of `panels` with a `night`'s performers. If they're left out, it takes your own panels and the coming night. |
| `GET /halls/:id/rehearsals` | It lists your rehearsals and their scores, and says how many are left today. |
| `GET /halls/:id/rehearsals/:number`, and `/plan.svg` under it | They show or draw a rehearsal like a concert, and take `?seat=` too. |
| `POST /halls/:id/rehearsals/:number/build` | It replaces all your panels with that rehearsal's, from the coming concert on, if the day's moves allow it. It takes no body, and answers as `GET /halls/:id/panels` does. |
| `GET /halls/:id/standings` | It shows every player's scores and rank to everyone in the hall. |

A mentor adds `?player=ann` to read a player's panels, concerts or rehearsals. NOTES.md has the
finer rules of the game.

**A password can't be changed,** or reset if it's forgotten. A token lasts for at most 30 days from
its login. An account keeps 20 tokens, and a further login ends the one least recently used, though
a use in the last minute or two before a crash may not count.

## Running a server for a class

`stet release` proves and tests the program, and builds it as `out/main`. The server listens on
`HOST` and `PORT`, which are 127.0.0.1 and 8080 unless you set them. It answers to the names in
`HOSTS`, and keeps its data in the folder `DATA`, which is `data` unless you set it.

**A server that strangers can reach needs a `JOIN_CODE`,** or they can fill it with accounts and
halls. If that isn't empty, `POST /join` needs exactly that code in the header `join-code`, and
otherwise gets 403 `wrong_code` before the name and password are looked at. Guesses aren't slowed
down, so choose a long code, such as `openssl rand -hex 16` prints.

**You have to back up the data yourself.** The server keeps no other copy, and after a crash it may
start on a damaged folder without all that it had saved. To make a backup:

1. Stop the server with SIGTERM, and wait for it to exit, so that the files aren't changing.
2. Copy the whole data folder, as with `tar -czf hall-backup.tgz data`.
3. Start the server again. It plays any concert that it missed.
4. Keep the copy on another machine, and keep it private, since it has everyone's account and work.

To restore a backup, stop the server, move the data folder aside, unpack the copy in its place, and
start the server. Whatever was saved after the backup is lost.

## What's proved, and what isn't

The numbers are those of the rules in NOTES.md. The proofs take the server library's store and
sign-in on trust, and say nothing of a request that panics. The store also checks the rules in
`State.rules` at every write. These gaps apply throughout:

- Some proofs are about one function. It's only tested that the route calls that function with the
  right input, and saves or shows its answer. The statuses, and which refusal comes first, are only
  tested too.
- A player is an account. Someone who makes a new one and has the invitation can enter again, with a
  fresh allowance of rehearsals, even after being removed.
- Some proofs rely on a job's own check at run time. It panics, and saves nothing, if it's asked to
  play a concert too early, to play a rehearsal twice, or to erase a player who is still there.

**1. Budget**

- Proved: on a server that starts empty, no route or job leaves any player's panels over the budget
  on any night, at the price of each started meter. The function that changes a panel accepts a
  change just when the panel can stand there and it fits the budget and the moves.
- Only tested: the amounts that a player is shown.

**2. Reflections**

- Proved: among the hall's walls and the player's panels, the tracer finds every real path of up to
  two bounces, each once, and nothing else. It works in exact fractions, which can't overflow.
- A real path bounces at equal angles off a panel or wall that reflects, and touches nothing else on
  its way. It may bounce at the joint of two walls in a straight line. That counts once, for the
  wall with the higher `reflects_percent`, or the first of two that are alike.
- Only tested: the coordinates that are shown for a bounce, which are rounded.

**3. Complaints**

- Proved: each seat judges each of that night's performers, from one sound for each real path. Given
  those sounds' delays and levels, it complains of an echo just when one is later and stronger than
  the limits. The complaint counts those, and names the stops on the loudest one's path, or the
  earliest one's in a tie. It complains of weak sound just when the early sound is under the limit,
  with the loudest early path, and of silence just when there's no path. Both name something that
  blocks the straight line, if anything does.
- Only tested: working out the delays and levels and adding them up, which is done in floating
  point. Whole reports are compared with those of a slow model, in random halls. The words, the
  drawing, the scores and the standings are only tested too.

**4. Moves**

- Proved: the count of moves is the number of names whose panel differs from the last concert's. On
  a server that starts empty, no route or job leaves it over the limit on any night. The function
  that changes a panel alters just that one, from its night on. "Touches a wall or a panel" means
  just that the two have a point in common.
- Only tested: measuring the 50 cm around seats and performers, and the checks on a mentor's hall.

**5. Fixed concerts**

- Proved: no route or job changes the panels of a night whose concert has begun, or a hall's brief
  or times. None changes a report or a score, or removes one while its player is in the hall. A
  concert is traced with its own night's stored panels and performers, and the same panels are
  fetched for its picture. A report is saved under its job's player and night, along with its score.
  No queue is set to give up on a job that keeps failing.
- Only tested: that the concerts begin 24 hours apart, that the report which is saved is the one
  that was traced, and that a reply shows it. Generated weeks are played beside a plain model.
- Only tested: that every concert is played for every player, through crashes, downtime, a full disk
  and days of failed tries, and that another mentor's backlog doesn't hold it up.

**6. Privacy**

- Proved: apart from the store's rules, one function opens stored panels, reports and rehearsals,
  and it admits only that player and the hall's mentor. It's used only to move a panel, to ask for or
  build a rehearsal, to play a concert or a rehearsal, and by the seven GETs that show those. The
  GETs ask as their signed-in caller.
- Proved: the function that fetches each of those GETs' contents gives a rival or a stranger the
  same answer or refusal, whatever a player's panels, reports and rehearsals are. That includes what
  a seat `heard`.
- Proved: no route or job changes another player's entry, except to remove it, with its hall or as
  that hall's mentor.
- Only tested: that nothing else in any reply gives a secret away, including replies to writes. The
  same game is played with and without the secret. Everyone in a hall sees its concerts' scores, and
  how long a reply takes isn't covered.

**7. Walls in pieces**

- Only tested: in over 1,000 random halls, cutting the walls and shuffling the pieces changes no
  delay, level or count. What's proved of joints is under 2.

**8 and 9. Keeping strangers out**

- Proved: no route or job removes another player from a hall that stays, except as its mentor, and
  that account is then never added to the hall again. The function that removes a player takes away
  their entry and scores, and nobody else's. The others' reports stay, as under 5.
- Proved: no route or job changes a hall's invitation, except as its mentor. The function that finds
  a hall by an invitation accepts only its current one.
- Proved: only `POST /join` signs anyone up by password. Given a join code, it does so only after
  finding exactly that code in a header.
- Only tested: that a removed player's reports are erased and their waiting concerts dropped, that a
  new invitation differs from the old, and that the code which is looked for is `JOIN_CODE`, in the
  header `join-code`.

**10. Rehearsals match concerts, and `heard` matches complaints**

- Proved: the same panels reach the tracer in the same order, however they were put up or sent. A
  rehearsal's report is saved under its job's player and number, with its score.
- Proved: the function that makes a rehearsal gives it the night and the panels that were asked for,
  or else the coming night and its panels. The function that checks a rehearsal's panels passes them
  just when each could stand beside the others, and they fit the budget.
- Proved: the function that works out `heard` lists each sound that a seat's complaints are judged
  from, with the right kind, in order of delay and then loudness. With the same seat, night and
  panels, there's a complaint of silence, weak sound or an echo just when `heard` shows one, and its
  level, delay, count and bounces are found there. Complaints that were saved before joints
  reflected may differ from `heard`.
- Only tested: that a rehearsal says what its concert would, since it isn't proved to be traced with
  its stored night and panels. `heard` is also compared with the slow model's, in random halls.
- Only tested: that every accepted rehearsal is played, through crashes and disk faults, that
  waiting ones don't hold up a concert, and that they're erased after their player goes.

**11 and 12. Rehearsing is harmless, and rationed**

- Proved: no write that adds or scores a rehearsal changes a hall, anyone's panels, or a concert's
  report or score. Privacy is under 6.
- Proved: no route or job adds a rehearsal except as its player, counted against the current day and
  within that day's allowance. While the player is in the hall, none removes a rehearsal or changes
  it or its report, except to give it its score. The function that adds one refuses just when the
  day's allowance is used up.
- Only tested: the `moves_needed` and `rehearsals_left` that are shown.

**13 and 14. Building a rehearsal**

- Proved: when the function that builds a rehearsal succeeds, the player's stored panels are exactly
  those of their rehearsal with that number, from the coming night on, and it answers with that
  night and those panels. When it refuses, it changes nothing. It never changes anything but that
  player's entry in that hall, so no rehearsal and nothing of another player's.
- Proved: a build keeps to the budget and the moves, and leaves past nights alone, as every route
  does. The function that swaps in the new panels refuses them just when they're over the budget or
  the moves, or one has a name that doesn't fit in a path.
- Only tested: that built panels keep clear of walls, people and each other, and number at most 24.
  A build doesn't check that again, and it isn't proved that every rehearsal was checked.
- Only tested: that no build is wrongly refused, and that one is saved whole or not at all, through
  crashes and disk faults. After no reply, or 500 `unsure`, read your panels to see whether it was.

**15. Deleting an account**

- Proved: only `DELETE /me` deletes an account, and only after that account's password has been
  confirmed in the same request.
- Proved: the function that deletes what a member leaves behind keeps every other player's entry and
  its hall, so their reports and rehearsals stay too. It and `DELETE /halls/:id` are the only callers
  of the function that deletes a hall.
- Only tested: that a mentor who has players is refused, even as one is entering, and that a
  member's empty halls go with them.

**16. Panels' names**

- Proved: if all of a player's panels have names that pass the test for fitting in a path, no route
  or job gives them one that doesn't.
- Only tested: that this test passes just the names that a path really can carry, on over 1,000 odd
  ones, that a rehearsal refuses the others, and that saved data which has one still opens.

**17. The numbers in a refusal**

- Proved: when the functions that change a panel, check a rehearsal's panels or swap in a build's
  refuse for the cost, the moves or the number of panels, they give what the request would have come
  to, and that is over the limit. A refusal for moves gives the brief's own limit.
- Only tested: the messages that show those numbers, and the numbers in other refusals.

The quotas on halls and players are checked at every write, and aren't proved.
