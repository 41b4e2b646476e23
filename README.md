# A Hall for Every Seat

This is an HTTP service for a weekly game in which acoustics trainees compete to improve the same
awkward concert hall. A mentor describes the hall. Each day, every player moves a few reflecting or
absorbing panels in their own copy of it. Each night, the service traces the concert through up to
two bounces, and every seat that heard weak sound or a late echo complains, and shows the path that
caused it. A seat with no complaint is contented. The player with the most contented seats over the
seven nights wins.

## What a mentor puts in a brief

Any member can be a mentor, by sending a `brief` to `POST /halls`. The reply has an invitation to
pass on to the players. The concerts are 24 hours apart, and begin at `first_concert`, or in 24
hours if that's left out. Neither the brief nor the times can be edited afterwards.
examples/hall.json is a whole example.

A position has an `x` and a `y` in whole centimeters, from 0 to 10,000.

| Field | What it says |
|-|-|
| `title` | This is the hall's name. |
| `walls` | There are up to 64. Each has a `name`, runs `from` one position `to` another, and sends back `reflects_percent` of the sound's energy, or 80% if that's left out. |
| `seats` | There are 1 to 300. Each has a `name`, and is `at` a position. |
| `program` | It has seven evenings, with 1 to 4 `performers` each. A performer has a `name`, is `at` a position, and plays at `level_db` from 1 m away, or at 90 dB if that's left out. |
| `budget` | This whole number is the most that each player's standing panels may cost. |
| `price_per_meter` | It gives the prices of a `reflector` and an `absorber`, for each started meter. |
| `moves_per_day` | A player may change this many panels between two concerts, from 1 to 24. It's 3 if it's left out. |
| `rehearsals_per_day` | A player may try out this many layouts between two concerts, from 0 to 10. It's 0 if it's left out. |
| `limits` | Sound is weak if all that arrives within `echo_after_ms` of the first sound adds up to less than `weak_below_db`. A reflection is an echo if it's later than that, and stronger than `echo_above_db`. |

A straight wall may be drawn in pieces, as for doors and window bays. Where exactly two walls share
an end and continue in exactly one straight line, their joint reflects a ray once. It counts as the
wall with the higher `reflects_percent`, or as the one listed first if they're equal. A free end, a
panel's end, a corner and a point that a third wall touches all block a ray, and reflect nothing.

## Playing a night

You need `stet`, bash, curl (7.82 or later) and jq, and port 8080 has to be free. Run these commands
from the top of the project. The first build takes a minute or two, and the rest about 15 seconds.

```sh
# Build the server, and start it on an empty folder.
stet build
work=$(mktemp -d)
DATA=$work/data tmp/main > $work/log 2>&1 &
server=$!
until curl -fs localhost:8080/healthz > /dev/null; do sleep 1; done

# call TOKEN METHOD PATH [BODY]
call() { curl -sS -X "$2" "localhost:8080$3" ${1:+-H "authorization: Bearer $1"} ${4:+--json "$4"}; }
mia=$(call "" POST /join '{"name":"mia","password":"a long password"}' | jq -r .token)
ann=$(call "" POST /join '{"name":"ann","password":"another password"}' | jq -r .token)

# Mia sets a hall whose first concert is in ten seconds, and Ann enters by its invitation.
hall=$(call $mia POST /halls "$(jq '.first_concert = (now + 10 | todate)' examples/hall.json)")
at=/halls/$(echo "$hall" | jq -r .id)
call $ann POST /entries "$(echo "$hall" | jq '{invitation}')" | jq -r '"Ann plays in \(.brief.title)."'

# She rehearses with a drape, reads the score, and builds that rehearsal for the concert.
drape='{"kind":"absorber","from":{"x":3000,"y":2350},"to":{"x":3450,"y":1720}}'
call $ann POST $at/rehearsals "{\"panels\":{\"drape\":$drape}}" | jq -c .
sleep 1
call $ann GET $at/rehearsals/1 | jq -c .score
call $ann POST $at/rehearsals/1/build | jq -c '{cost, budget_left, moves_left}'

# After the concert, she hears from row D, sees the standings and saves the floor plan.
sleep 12
call $ann GET $at/concerts/1 | jq -r '.seats[] | select(.seat[:1] == "D") | "\(.seat): \(.says)"'
call $ann GET $at/standings | jq -c '.players[] | {rank, player, contented_seats}'
call $ann GET $at/concerts/1/plan.svg > $work/night-1.svg
kill $server
```

They print the lines below. Open `$work/night-1.svg` in a browser to see each complaint's path, and
hover over a seat to read what it said.

```text
Ann plays in The Old Corn Exchange.
{"number":1,"night":1,"moves_needed":1,"rehearsals_left":2}
{"contented_seats":30,"complaints":14}
{"cost":80,"budget_left":220,"moves_left":2}
D1: Even the quiet parts reached me.
D2: I could barely hear the soprano, with the north pillar in the way.
D3: I heard the soprano blurred by a slap off the north apse.
D4: I forgot about the hall and just listened.
D5: I'll ask for this seat again.
D6: I could barely hear the soprano, with the south pillar in the way.
D7: I heard every note.
{"rank":1,"player":"ann","contented_seats":30}
```

## The routes

| Route | What it does |
|-|-|
| `POST /join`, `/login` | They make an account or log in to one, given a `name` and a `password`. Send the reply's token as a bearer with every other request. |
| `POST /logout` | It ends the token that it's sent with. |
| `DELETE /me` | It deletes your account, given its `password`. A mentor first has to delete any hall that has players. |
| `POST /halls`, `DELETE /halls/:id` | A mentor sets a hall, or deletes it along with its players' work. |
| `POST /entries` | A player enters a hall by its `invitation`. |
| `POST /halls/:id/invitation` | The mentor replaces the invitation. Those who have entered stay. |
| `DELETE /halls/:id/players/:name` | The mentor removes a player and their work, for good. |
| `GET /halls`, `/halls/:id` | They list your halls, and show one's brief and concert times. |
| `PUT`, `DELETE /halls/:id/panels/:name` | A player puts up, moves or takes down a panel, which is written like the drape above. |
| `GET /halls/:id/panels`, `/halls/:id/plan.svg` | They show your panels for the coming concert, with the budget and moves left, or draw them. |
| `GET /halls/:id/concerts/:night` | It shows what each seat said on night 1 to 7, with levels, delays and paths. `?seat=D3` shows one seat, with every sound that it `heard`. |
| `GET /halls/:id/concerts/:night/plan.svg` | It draws that concert. `?seat=D3` draws just one seat's paths. |
| `POST /halls/:id/rehearsals` | It tries a whole layout of `panels` with a `night`'s performers. If they're left out, it takes your own panels and the coming night. |
| `GET /halls/:id/rehearsals` | It lists your rehearsals and their scores, and says how many are left today. |
| `GET /halls/:id/rehearsals/:number`, and `/plan.svg` under it | They show or draw a rehearsal like a concert, and take `?seat=` too. |
| `POST /halls/:id/rehearsals/:number/build` | It replaces all your panels with that rehearsal's, from the coming concert on, if the day's moves allow it. It takes no body, and answers as `GET /halls/:id/panels` does. |
| `GET /halls/:id/standings` | It shows every player's scores and rank to everyone in the hall. |

A mentor adds `?player=ann` to read a player's panels, concerts or rehearsals. NOTES.md has the
finer rules of the game.

**A password can't be changed,** or reset if it's forgotten. A token lasts for at most 30 days from
its login. An account keeps 20 tokens, and a further login ends the one least recently used, though
a use in the last minute or two before a crash may not count.

## Running a server for a class

`stet release` proves and tests the program, and builds it as `out/main`. The server listens on
`HOST` and `PORT`, which are 127.0.0.1 and 8080 unless you set them. It answers to the names in
`HOSTS`, and keeps its data in the folder `DATA`, which is `data` unless you set it.

**A server that strangers can reach needs a `JOIN_CODE`,** or they can fill it with accounts and
halls. If that isn't empty, `POST /join` needs exactly that code in the header `join-code`, and
otherwise gets 403 `wrong_code` before the name and password are looked at. Guesses aren't slowed
down, so choose a long code, such as `openssl rand -hex 16` prints.

**You have to back up the data yourself.** The server keeps no other copy, and after a crash it may
start on a damaged folder without all that it had saved. To make a backup:

1. Stop the server with SIGTERM, and wait for it to exit, so that the files aren't changing.
2. Copy the whole data folder, as with `tar -czf hall-backup.tgz data`.
3. Start the server again. It plays any concert that it missed.
4. Keep the copy on another machine, and keep it private, since it has everyone's account and work.

To restore a backup, stop the server, move the data folder aside, unpack the copy in its place, and
start the server. Whatever was saved after the backup is lost.

## What's proved, and what's only tested

A proof covers every input, and a test covers only those that it tries. The proofs trust the server
library's store and sign-in, and say nothing of a request that panics. Where a proof below is about
one function, it's only tested that the routes call it rightly, and save or show its answer.
Statuses, messages and the order of refusals are only tested too.

**Panels.** It's proved that on a server that starts empty, no request or job takes a player over
the budget or the day's moves, or gives them a panel whose name fails the test for fitting in a
path. The function that changes a panel is proved to alter just that one, and to accept exactly the
changes that have room and fit the budget and the moves. The cost, moves or number of panels that a
refusal carries is proved to be what the request would come to. Measuring the 50 cm that panels
keep from people, the test on names, the checks on a brief and the amounts shown are only tested.

**Sound.** The tracer is proved to find every real path of up to two bounces, once each, and nothing
else. Given those paths' delays and levels, a seat is proved to complain of an echo, weak sound or
silence exactly when the brief's limits say so, and to name the path at fault. The sounds that a
seat `heard` are proved to agree with its complaints, unless those were saved before joints
reflected. Working out the delays, levels and coordinates is only tested, against a slow model in
random halls. So is the rule that cutting a wall into pieces changes nothing. The seats' words, the
pictures, the scores and the standings are only tested.

**Concerts.** It's proved that a concert is traced with its own night's panels and performers, and
that nothing changes those panels once it has begun, or ever changes a brief or its times. A report
and its score are proved to stay as they are while their player is in the hall. It's checked on
every call that no concert is played early. It's only tested that concerts come 24 hours apart, that
the traced report is the one that's saved, and that each is played through crashes, downtime, a full
disk and another mentor's backlog.

**Rehearsals.** It's proved that only a player uses their rehearsals, within the day's allowance,
and that rehearsing changes no hall, panel or concert. While its player is in the hall, a rehearsal
is proved to change only by getting its score, and it's checked on every call that this happens
once. The function that checks a rehearsal's panels is proved to pass exactly those that have room
and fit the budget. It's only tested that every rehearsal is played, and says what its concert
would.

**Builds.** The function that builds a rehearsal is proved to give the player exactly its panels,
from the coming night on, or to refuse and change nothing. It's proved to touch no rehearsal and
nothing of another player's. It's only tested that built panels have room and number at most 24,
that no build is wrongly refused, and that one is saved whole or not at all. After no reply, or 500
`unsure`, read your panels to see whether it was.

**Privacy.** Apart from the store's own rules, one function opens a player's panels, reports and
rehearsals, and it's proved to admit only that player and the hall's mentor. The functions behind
the seven GETs that show them are proved to give anyone else the same answer, whatever that work is.
It's only tested that no other part of any reply gives a secret away. Concerts' scores aren't
secret, and how long a reply takes isn't covered.

**Members.** It's proved that nobody changes another player's entry, which holds their panels,
except that a hall's mentor may remove a player or the hall, and that a removed account never gets
back in. It's proved that only the mentor replaces an invitation, and the function that looks one up
accepts only the current one. Signing up is proved to need the join code that the server was given,
if any, and deleting an account to need its password. The function that clears up after an account
is proved to keep other players' entries and halls. Reading the join code from `JOIN_CODE` and its
header, and refusing to delete a mentor who has players, are only tested. So is erasing a leaver's
work, though it's checked on every call that they have gone.

The quotas on halls and players are checked at every write, and aren't proved. All these rules are
about accounts, so someone who has the invitation can make a new account and enter again, with a
fresh allowance of rehearsals, even after being removed.
