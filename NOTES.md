# Notes

## Rules that must always hold

1. My panels never cost more than my budget.
2. A reflection counts only if it strikes the actual panel or wall and nothing blocks any leg of its
   path, and every such path of up to two bounces does count.
3. A seat complains of an echo only when a reflection is both later and stronger than the mentor's
   limits, and always does then. Every complaint shows the path that caused it.
4. Nobody changes more panels between two concerts than the mentor allows.
5. A concert is played once, in the same hall for everyone, with my panels as they stood when it
   began. Nothing that happens later changes what its audience said.
6. No rival can see my panels, my complaints, my rehearsals or what my seats heard.
7. Cutting a straight wall into pieces that reflect alike changes no delay, level, count or score.
8. Nothing that another member does moves, changes or deletes my work, be it a rehearsal, a build,
   a removal, a new invitation or deleting their account. The only exception is that my hall's
   mentor may remove me, or delete the hall.
9. Only a hall's mentor can replace its invitation, and the old one then admits nobody. A removed
   player never gets back in, and nobody joins without the code when one is set.
10. A rehearsal says exactly what that night's concert would say with the same panels, and a seat's
    `heard` agrees with its complaints.
11. Rehearsing changes nobody's panels, moves, concerts or standings, and building changes no
    rehearsal.
12. Nobody gets more rehearsals between two concerts than the mentor allows.
13. When I'm told that a rehearsal is built, my panels are exactly that rehearsal's. When I'm
    refused, they're as they were. A crash never leaves a mixture.
14. Deleting my account needs my password.
15. Any panel that I can put up, by any route, I can move and take down by its name.
16. The numbers in a refusal are true of what I asked for.

## Other rules

Sound

- Sound travels at 343 m/s, and falls by 6 dB each time that the distance doubles.
- A reflector returns 95% of the energy, and an absorber none. Both faces of a panel or a wall act
  alike, and nothing passes through or bends around an edge.
- Seats and performers don't block sound, and a hall's walls needn't enclose it.
- Delays and levels are rounded to a tenth, and judged as they're shown. A value that equals a limit
  brings no complaint.
- An echo's strength limit is absolute, in dB at the seat, so more early sound never hides an echo.
- A delay is measured from the first sound to reach that seat from that performer, which is a
  reflection if the direct path is blocked.
- A complaint of weak sound shows the loudest early path, or the blocked straight line if no sound
  arrives.
- Each performer is judged alone. A seat makes at most one complaint of each kind about each, so an
  echo's shows the loudest path and counts them all. Of echoes that are equally loud, it shows the
  earliest, so that the order of the walls can't change its delay (rule 7).
- Where a complaint could equally name either of two panels, their names decide, and not the order
  in which they were put up or sent (rule 10).
- A seat's `heard` lists that night's performers in the program's order. Each has the `early_db`
  that's judged for weakness, or null if nothing arrives, and every path, earliest first and louder
  first in a tie. A sound is `early` within `echo_after_ms`, `echo` if it's over both echo limits,
  and otherwise `late`.
- `heard` is traced when it's asked for, and uses no allowance. So it may differ from complaints
  that were saved before joints reflected.

Panels

- A panel's name has 1 to 40 characters. It's part of a path, so it has no slash, and isn't U+FFFD
  alone. Cut at each `\` and `;`, it has no part that's `.` or `..`. A rehearsal, `PUT` or `DELETE`
  that's sent any other name gets 400.
- Older saved data may have other names. Those panels are still shown, played and paid for, and come
  down when a rehearsal without them is built. That build is held to the day's moves, like any
  other.
- Taking a panel down gives its cost back.
- A move is a named panel that differs from the last concert's. So it can be adjusted or put back
  all day at no further cost. Moves aren't saved up.
- A panel can't touch a wall or another panel, or come within 50 cm of a seat or of any of the
  week's performers. To line a wall, stand the panel a centimeter off it.
- A panel is refused for where it stands before its cost, and for its cost before the moves.
- An `in_the_way` refusal names the panel, and the wall, panel, seat or performer in its way.
- `out_of_moves` and `too_many_panels` give the number that the request would make, and the limit.
- A mentor's seats and performers keep 50 cm from the walls, and performers 50 cm from the seats.
  Walls may meet and cross, but not overlap.

Floor plans

- A plan prints each panel's name beside it, and each seat's that has room. Text is reckoned as 0.6
  of its font size wide for each character, and its font size high.
- The marks and names of seats that are close shrink until they're clear of each other. The smallest
  letters are 10 cm high at the hall's scale, or 7 cm on a plan that spans under 16 m, and 5 cm
  under 12 m. A name that still doesn't fit is left out, and shows on hovering over its seat.
- No seat's name overlaps another seat's name or mark. But the seat that `?seat=` asks for is always
  named. If it has no room, its name is printed a line higher, and may cross other seats' marks.
- The title and the night are on one line above the hall, which shrinks to fit the page.

The week

- The first concert is within a year, and the rest follow it whatever local clocks do. A hall
  doesn't expire after its week.
- Players know where the performers will stand, for the whole week.
- A concert that the server was down for is played when it's back, with the panels of that night.
  One that fails, as when memory is short, is tried again for as long as it takes.
- When concerts are waiting to be traced, mentors take turns, however many halls each has.
- A player may enter until the last concert begins. They start with a bare hall, and score nothing
  for the nights that they missed.
- Players with equal totals share a rank.

Rehearsals

- A rehearsal uses one of the allowance for the day on which it's asked, whichever night it's for. A
  refusal uses none. The allowance is renewed as each concert begins, and isn't saved up. Halls that
  were set before there were rehearsals allow none.
- Without `panels`, a rehearsal has the player's panels as they stand when they ask.
- A trial layout obeys the rules on placement, on 24 panels and on the budget, but may take any
  number of moves. `moves_needed` counts those from the last concert's panels.
- A request gets the first of these that applies: 404 for a stranger, 403 `wrong_role` for the
  mentor, 409 `week_over`, 400 for a bad body, 409 `night_over` if that night's concert has begun,
  the layout's refusal, and 409 `out_of_rehearsals`.
- Numbers count from 1 for each player in each hall, all week. Until a rehearsal is traced, its
  score is null, and reading it gets 404 `not_yet`.
- An accepted rehearsal is always played, even after a crash or once its night has passed.
  Rehearsals are traced one at a time, with mentors taking turns, and concerts don't wait for them.
- Rehearsals never change, and go when the player's reports do.

Building a rehearsal

- A player may build any of their own rehearsals in that hall, for any night, from any day, traced
  or not, and as often as they like. It uses no rehearsal, and works when there are none left.
- A build is held to the day's moves, which are counted from the last concert's panels when it's
  built. So the day's earlier changes don't count against it, and a `moves_needed` from an earlier
  day may no longer apply.
- A request gets the first of these that applies: 404 for a stranger, 403 `wrong_role` for the
  mentor, 409 `week_over`, 404 for a number that isn't one of the player's rehearsals, 409
  `bad_name` if a panel's name is one that no path can reach, and 409 `out_of_moves`.

Mentors

- A mentor can't compete in their own hall.
- A mentor names a player just as the standings spell it, in `?player=` and to remove them.
- A mentor may remove a player at any time. That player's panels, reports, scores, rehearsals and
  waiting concerts in the hall go, and their place is free. The hall is hidden from them, and its
  current invitation gets them 403 `removed`.
- A hall remembers a removed account by its id alone, until the hall is deleted. A new account can
  still enter, even under the same name, so a mentor should replace the invitation too.
- After a removal, that player's repeat of any earlier write under its `idempotency-key` gets 409
  `already_done`, and not the first reply.
- A mentor may replace the invitation at any time, and the old one then gets 404.
- Removing a player and replacing an invitation can draw on the store's small reserve when the
  server is full.

Accounts

- `DELETE /me` gets 403 `bad_password` without the account's `password`. With it, a member who
  mentors a hall that has any player gets 409 `has_players`, even after its week.
- An account's entries and empty halls go at the moment that it does, so their invitations get 404.

Quotas

- A hall has at most 50 players, and a player at most 24 panels. A member mentors at most 100 halls,
  and plays in at most 1,000.
