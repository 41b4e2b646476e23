// What a reply shows of a report, whether it's a concert's or a rehearsal's.
import error
import json { Json }
import server/http
import ./audience { Complaint, Heard, Report, Score, SeatReport }
import ./brief { Brief, Name }
import ./layout { Layout, Panel }
import ./remarks
import ./week { Night }

pub data SeatView { seat: Name, says: Text, complaints: List<Complaint>, heard: List<Heard>? }

pub data ReportView is Json {
  night: Night,
  score: Score,
  panels: Map<Name, Panel>,
  seats: List<SeatView>,
}

// ?seat=A1 shows just that seat.
pub data Focus is http.Query { seat: Text? }

// Returns the seat's position in the brief, which is also its position in a report.
pub fn Focus.index_in(self, brief: Brief) -> Size? {
  name = try @seat
  brief.seats.find_where(it => it.name == name)
    else fail error.new(404, "the hall has no such seat")
}

pub fn view_of(
  report: Report,
  layout: Layout,
  night: Night,
  brief: Brief,
  focus: Focus,
) -> ReportView {
  var seats = List.filled_by(report.seats.size, i => {
    SeatReport { seat, complaints } = report.seats[i]
    says = remarks.remark(complaints, brief.limits, i, night)
    SeatView { seat, says, complaints, heard: none }
  })

  // Every path to every seat would be too much to save, so this seat is traced again.
  if focus.index_in(brief) is some(i) {
    seats = [seats.remove(i)]
    seats[0].heard = audience.heard_at(brief.seats[i], brief, layout, night)
  }

  ReportView { night, score: report.score(), panels: layout.panels, seats }
}
