// Draws a hall as an SVG floor plan.
import markup
import ./audience { Complaint, SeatReport }
import ./brief { Brief, Performer, Seat }
import ./geometry { Point, Segment }
import ./layout { Layout }
import ./lettering { Side, height_to_fit, letter_height, name_gap, name_lift, usual_side }
import ./remarks
import ./seating { DrawnSeat }
import ./sheet { Area, Sheet, sheet_for }
import ./week { Night }

table Ink   | color: Str | label: Str {
  performer | "#7b3fa0"  | "performer"
  reflector | "#d99a00"  | "reflector"
  absorber  | "#0f8f8f"  | "absorber"
  contented | "#a9d3a0"  | "contented"
  weak      | "#2f6fd6"  | "weak sound"
  echo      | "#d6402f"  | "echo"
}

fn ink_for(complaint: Complaint) -> Ink {
  match complaint {
    :silence(_) | :weak(_) => :weak
    :echo(_) => :echo
  }
}

// What a picture shows of a player's work. `reports` has one for each of the brief's seats, and is
// empty before the concert, and `rehearsal` is a number.
//
// The seat that's asked for stays out of it. privacy.stet proves that a rival gets the same Scene
// whatever a player does, and with that seat in it, the prover gave up on `panels_are_hidden`. The
// seat comes from the request and the brief alone, so it has no secret to give away.
pub data Scene {
  brief: Brief,
  layout: Layout,
  night: Night,
  reports: List<SeatReport>,
  rehearsal: Int? = none,
}

// `focus` is the position of a seat that's asked for. It's then always named, and no other seat's
// report is drawn.
pub fn floor_plan(scene: Scene, focus: Size? = none) -> Html {
  Scene { brief, layout, night, reports, rehearsal } = scene
  occasion = if rehearsal is some(number) {
    "rehearsal {number} for night {night}"
  } else {
    "night {night}"
  }

  heading = "{brief.title}, {occasion}"
  sheet = sheet_for(brief, layout)
  Sheet { floor, edges, dot } = sheet
  (x, y, width, height) = (edges.left, edges.top, edges.width(), edges.height())
  heading_size = min(5 * dot, height_to_fit(heading, sheet.width_between_margins()))

  var marks = grid(sheet)
  for i, report in reports {
    if is_in_focus(i, focus) { marks.extend(report.complaints.map(it => path(it, dot))) }
  }

  for wall in brief.walls {
    marks.push(bar(wall.segment(), "#3a3632", dot / 2, wall.name))
  }

  for name, panel in layout.panels {
    ink: Ink = if panel.kind is :reflector { :reflector } else { :absorber }
    marks.push(bar(panel.segment(), ink.color, dot, name))
  }

  drawn = seating.arrange(brief.seats, sheet, focus)
  for i, seat in brief.seats {
    report = if is_in_focus(i, focus) { reports.get(i) } else { none }
    says = report.map(it => remarks.remark(it.complaints, brief.limits, i, night))
    marks.push(seat_mark(seat, report, says, drawn[i].dot))
  }

  marks.extend(brief.program[night - 1].performers.map(it => performer_mark(it, dot)))

  // The names come last, so that nothing covers them.
  for i, seat in brief.seats {
    if seat_name(seat.name, drawn[i]) is some(it) { marks.push(it) }
  }

  marks.extend(layout.panels.map((name, panel) => panel_name(name, panel.segment(), sheet)))
  """
    <svg xmlns="http://www.w3.org/2000/svg" viewBox="{x} {y} {width} {height}" font-family="sans-serif" font-size="{3 * dot}" fill="#3a3632">
    <rect x="{x}" y="{y}" width="{width}" height="{height}" fill="#fbf8f1"/>
    <text x="{floor.left}" y="{y + 7 * dot}" font-size="{heading_size}">{heading}</text>
    {marks}{legend(sheet)}
    </svg>
    """
}

fn is_in_focus(seat_index: Size, focus: Size?) -> Bool { focus is none or focus == seat_index }

// A line every 5 m, with its coordinate, so that a player can read off where a panel should go.
fn grid(sheet: Sheet) -> List<Html> {
  (Area { left, top, right, bottom }, dot) = (sheet.floor, sheet.dot)
  var lines = List<Html>()
  for x in left.round_up(500)..=right by 500 {
    lines.push("""
      <line x1="{x}" y1="{top}" x2="{x}" y2="{bottom}" stroke="#e4ded0" stroke-width="{dot / 4}"/>
      <text x="{x}" y="{top - 2 * dot}" text-anchor="middle" fill="#9a937f">{x}</text>
      """)
  }

  for y in top.round_up(500)..=bottom by 500 {
    lines.push("""
      <line x1="{left}" y1="{y}" x2="{right}" y2="{y}" stroke="#e4ded0" stroke-width="{dot / 4}"/>
      <text x="{left - dot}" y="{y + dot}" text-anchor="end" fill="#9a937f">{y}</text>
      """)
  }

  lines
}

fn path(complaint: Complaint, dot: Int) -> Html {
  points = complaint.path().map(stop => "{stop.x},{stop.y}").join(" ")
  dashes = if complaint is :silence(_) { "{dot}" } else { "none" }
  """
    <polyline points="{points}" fill="none" stroke="{ink_for(complaint).color}" stroke-opacity="0.4" stroke-width="{dot / 4}" stroke-dasharray="{dashes}"/>
    """
}

fn bar(segment: Segment, color: Str, width: Int, name: Str) -> Html {
  Segment { from, to } = segment
  """
    <line x1="{from.x}" y1="{from.y}" x2="{to.x}" y2="{to.y}" stroke="{color}" stroke-width="{width}" stroke-linecap="round"><title>{name}</title></line>
    """
}

// A seat with both kinds of complaint has one color inside and the other around it. With
// its ring, the mark has to stay within `name_gap`.
fn seat_mark(seat: Seat, report: read SeatReport?, says: Text?, dot: Int) -> Html {
  (fill, ring) = match report {
    some(it) => {
      inks = it.complaints.map(ink_for).sorted_by(ink => Int(ink))
      ((inks.first() else :contented).color, (inks.last() else :contented).color)
    }
    none => ("#fff", "#9a937f")
  }

  title = if says is some(words) { "{seat.name}: {words}" } else { seat.name }
  """
    <circle cx="{seat.at.x}" cy="{seat.at.y}" r="{3 * dot / 2}" fill="{fill}" stroke="{ring}" stroke-width="{dot * 2 / 3}"><title>{title}</title></circle>
    """
}

fn performer_mark(performer: Performer, dot: Int) -> Html {
  Point { x, y } = performer.at
  """
    <circle cx="{x}" cy="{y}" r="{2 * dot}" fill="{Ink.performer.color}"/>
    <text x="{x}" y="{y - 3 * dot}" text-anchor="middle" fill="{Ink.performer.color}">{performer.name}</text>
    """
}

fn seat_name(name: Str, seat: DrawnSeat) -> Html? {
  DrawnSeat { at, dot, .. } = seat
  label = try seat.label
  lift = if label.is_raised { name_lift(dot) } else { 0 }
  name_beside(name, at.x, at.y + dot - lift, label.side, dot)
}

fn panel_name(name: Str, panel: Segment, sheet: Sheet) -> Html {
  (Segment { from, to }, dot) = (panel, sheet.dot)
  (x, y) = ((from.x + to.x) / 2, (from.y + to.y) / 2)
  side = usual_side(x, name.char_count(), sheet)

  // It goes above a panel that's level or slopes down on that side, and otherwise below.
  slope = side.sign * (to.x - from.x) * (to.y - from.y)
  drop = if from.x == to.x { dot } else if slope >= 0 { -3 * dot / 2 } else { 3 * dot }
  name_beside(name, x, y + drop, side, dot)
}

// Prints a name to one side of x, standing on y.
fn name_beside(name: Str, x: Int, y: Int, side: Side, dot: Int) -> Html {
  """
    <text x="{x + side.sign * name_gap(dot)}" y="{y}" font-size="{letter_height(dot)}" text-anchor="{side.anchor}">{name}</text>
    """
}

fn legend(sheet: Sheet) -> List<Html> {
  (dot, y) = (sheet.dot, sheet.floor.bottom + 7 * sheet.dot)
  Ink.all.map(ink => {
    x = sheet.floor.left + Int(ink) * 26 * dot
    entry: Html = """
      <rect x="{x}" y="{y - 2 * dot}" width="{2 * dot}" height="{2 * dot}" fill="{ink.color}"/>
      <text x="{x + 3 * dot}" y="{y}">{ink.label}</text>
      """
    entry
  })
}
