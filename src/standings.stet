// Ranks a hall's players by their audiences.
import json { Json }
import server/http { Request, SignedIn }
import server/verbs { Verbs }
import ./access
import ./audience { Score }
import ./brief { nights_in_week }
import ./state { database }

pub fn add_routes(edit router: http.Router<Text>) { router.read("GET /halls/:id/standings", show) }

// A night is none if the player missed it, or it hasn't been played yet.
data Entrant { player: Text, nights: List<Score?> }

data Standing { rank: Int, player: Text, contented_seats: Int, nights: List<Score?> }

// Players who are level share a rank. Complaints don't break a tie, since a player can have fewer
// by missing a night or by walling a seat off.
fn ranked(entrants: [Entrant]) -> List<Standing> {
  totals = entrants.map(it => it.nights.filter_map(night => night?.contented_seats).sum())
  standings = List.filled_by(entrants.size, i => Standing {
    rank: 1 + totals.count(other => other > totals[i]),
    player: entrants[i].player,
    contented_seats: totals[i],
    nights: entrants[i].nights,
  })

  standings.sorted_by(it => (it.rank, it.player[..]))
}

data Standings is Json { is_final: Bool, players: List<Standing> }

fn show(caller: SignedIn<Text>, request: Request, id: Str) -> Standings {
  database.read(request, state => {
    hall = access.participant(state, caller.id, id).hall
    var entrants = List<Entrant>(), is_final = hall.week.concerts_begun == nights_in_week
    for ((_, member), player) in state.players.all().under(id).to_list() {
      nights = List.filled_by(nights_in_week, i => state.scores.get((id, member, i + 1)))
      if nights[player.first_night - 1..].has(none) { is_final = false }
      entrants.push(Entrant { player: player.name, nights })
    }

    Standings { is_final, players: ranked(entrants) }
  })
}
