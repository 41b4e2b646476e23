# A Hall for Every Seat

An HTTP service for a weekly design game. A mentor sets a hall's walls, seats, budget and seven
evenings of performers. Each day, players move a few reflecting or absorbing panels. Each night, the
service traces the concert through up to two bounces, and every seat that heard weak sound or a late
echo says so, with the path that caused it. The most contented seats over the week win.

## Running it

`stet release` builds `out/main`. It listens on `HOST` and `PORT` (127.0.0.1:8080), answers to the
names in `HOSTS`, and keeps its data in the folder `DATA` (`data`). Start it, and play a night:

```sh
call() { curl -sS -X "$2" "localhost:8080$3" ${1:+-H "authorization: Bearer $1"} ${4:+--json "$4"}; }
mia=$(call "" POST /join '{"name":"mia","password":"a long password"}' | jq -r .token)
ann=$(call "" POST /join '{"name":"ann","password":"another password"}' | jq -r .token)

# Mia sets a hall. Without first_concert, it would open in 24 hours.
hall=$(call $mia POST /halls "$(jq '.first_concert = (now + 10 | todate)' examples/hall.json)")
at=/halls/$(echo "$hall" | jq -r .id)

# Ann enters with Mia's invitation, and hangs a drape.
call $ann POST /entries "$(echo "$hall" | jq '{invitation}')" | jq .concerts
call $ann PUT $at/panels/drape '{"kind":"absorber","from":{"x":3000,"y":2350},"to":{"x":3450,"y":1720}}'

sleep 12
call $ann GET $at/concerts/1 | jq -r '.seats[] | "\(.seat): \(.says)"'
call $ann GET $at/concerts/1/plan.svg > /tmp/night-1.svg
call $ann GET $at/standings
```

| Route | What it does |
|-|-|
| `POST /join`, `/login`, `/logout`; `DELETE /me` | Accounts. Send the token as a bearer |
| `POST /halls`; `DELETE /halls/:id` | A mentor sets a hall, as in examples/hall.json, or deletes it |
| `POST /entries` | A player enters a hall by its invitation |
| `GET /halls`, `/halls/:id` | Your halls, and one's brief and concert times |
| `PUT`, `DELETE /halls/:id/panels/:name` | Puts up, moves or takes down a `reflector` or an `absorber` |
| `GET /halls/:id/panels`, `/halls/:id/plan.svg` | Your panels for the coming concert, with the budget and moves left, or drawn |
| `GET /halls/:id/concerts/:night` | What each seat said on night 1 to 7, with levels, delays and paths |
| `GET /halls/:id/concerts/:night/plan.svg` | The same, drawn. `?seat=D3` shows one seat's paths |
| `GET /halls/:id/standings` | Every player's scores and rank |

A mentor adds `?player=ann` to read a player's panels or concerts. Positions are whole centimeters,
from 0 to 10,000. NOTES.md has the finer rules of the game.

## What's proved, and what isn't

The numbers are those of the rules in NOTES.md. The proofs take the server library's store on trust.

| Rule | Proved | Only tested, or checked at run time |
|-|-|-|
| 1. Budget | No route or job takes a player's panels over the budget, at the price of each started meter. Taking a panel down is never refused for cost | That a panel which fits the budget is accepted |
| 2. Reflections | Every path that the tracer finds bounces within a real panel or wall, at equal angles, and no leg touches any other one. The fractions that it works in can't overflow | That it finds every such path, against a slow model. Handing it the right panels and performers |
| 3. Complaints | Given the sounds that reach a seat from a performer, it complains of an echo just when one is later and stronger than the limits, and shows the loudest one's path. It complains of weak sound just when the early sound is under the limit, and of silence just when there's none | Working out delays and levels and adding them up, which is done in floating point. The words, the pictures and the standings |
| 4. Moves | No route or job takes a day's count of moves over the limit, and the count is 0 only if nothing changed | The rest of the counting, and where a panel may stand |
| 5. Fixed concerts | No route or job changes the panels of a night whose concert has begun | Every write is checked for changing a hall, a report or a score. That each concert is played, through crashes and downtime, is tested |
| 6. Privacy | Stored panels and reports can only be opened by the store's rules and by one function, which admits only that player and the hall's mentor | Every write is checked for changing another player. That routes pass on the real caller is tested |
