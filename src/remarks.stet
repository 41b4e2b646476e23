// Puts a seat's complaints into its listener's words.
import ./audience { Complaint }
import ./brief { Limits }
import ./sound { Kind, Part }
import ./week { Night }

const compliments: List<Text> = [
  "I heard every note.",
  "Clear as a bell.",
  "I forgot about the hall and just listened.",
  "I'll ask for this seat again.",
  "Even the quiet parts reached me.",
]

// A compliment depends on the seat's position in the brief and on the night, so that a row doesn't
// speak in chorus, and a seat doesn't say what it said the night before.
pub fn remark(complaints: [Complaint], limits: Limits, seat_index: Size, night: Night) -> Text {
  if complaints.is_empty() { return compliments[(seat_index + night) % compliments.size] }
  complaints.map(it => sentence(it, limits)).join(" ")
}

fn sentence(complaint: Complaint, limits: Limits) -> Text {
  path = complaint.path()
  performer = path[0].name
  match complaint {
    :silence(silence) => "I couldn't hear {performer} at all{blaming(silence.blocked_by)}."
    :weak(weak) if limits.weak_below_db - weak.level_db < 2 =>
      "I had to lean in for {performer}{blaming(weak.blocked_by)}."
    :weak(weak) => "I could barely hear {performer}{blaming(weak.blocked_by)}."
    :echo(echo) => {
      way = path[1..path.size - 1].map(it => described(it.kind, it.name)).join(" and then ")
      if echo.delay_ms < 100 {
        "I heard {performer} blurred by a slap off {way}."
      } else {
        "I heard {performer} all over again, off {way}."
      }
    }
  }
}

fn blaming(obstacle: Part?) -> Text {
  if obstacle is some(part) { ", with {described(part.kind, part.name)} in the way" } else { "" }
}

fn described(kind: Kind, name: Str) -> Text {
  match kind {
    :reflector | :absorber => "the {kind} '{name}'"
    :wall | :performer | :seat => name
  }
}
