// Where one player's panels stand on each night of the week.
import ./brief { Brief, Name, nights_in_week }
import ./layout { Layout, Panel, Refusal, changed_names, total_price }
import ./panel_names { PanelName }
import ./week { Night }

// Panels stay up, so the nights still to come all have the latest layout. A concert that's traced
// late therefore needs no snapshot.
pub data Plan { layouts: Layouts = List.filled(nights_in_week, Layout {}) }

pub type Layouts = List<Layout> where it.size == nights_in_week

pub fn Plan.on(self, night: Night) -> Layout { @layouts[night - 1] }

// The hall is bare before the first night.
pub fn Plan.before(self, night: Night) -> Layout {
  if night == 1 { Layout {} } else { @on(night - 1) }
}

pub fn Plan.moves_for(self, night: Night) -> Int {
  claim result == @layouts[night - 1].moves_since(@layouts.get(night - 2) else Layout {})

  @on(night).moves_since(@before(night))
}

// Puts the panel up from this night on, or takes it down if it's none.
pub fn Plan.set_panel(edit self, night: Night, name: PanelName, panel: Panel?, brief: Brief) {
  claim if (old self).is_within_budget(brief) { @is_within_budget(brief) }
  claim if (old self).is_within_moves(brief) { @is_within_moves(brief) }
  claim if (old self).is_fair(brief) { @is_fair(brief) }
  claim if (old self).has_usable_names() { @has_usable_names() }
  claim @agrees_before(old self, night)
  claim if fails { identical(self, old self) }
  claim if succeeds {
    every later in @layouts[night - 1..] {
      every other: Name {
        later.panels.get(other)
          == if other == name { panel } else { (old self).on(night).panels.get(other) }
      }
    }
  }

  claim succeeds == (old self).on(night).can_take(name, panel, brief, (old self).before(night))

  layout = @on(night).with_panel(name, panel, brief, @before(night))
  for index in night - 1..nights_in_week { @layouts[index] = layout }
}

// Replaces all the panels from this night on, with ones that are known to have room in the hall.
pub fn Plan.set_layout(edit self, night: Night, layout: Layout, brief: Brief) {
  claim if (old self).is_within_budget(brief) { @is_within_budget(brief) }
  claim if (old self).is_within_moves(brief) { @is_within_moves(brief) }
  claim if (old self).is_fair(brief) { @is_fair(brief) }
  claim if (old self).has_usable_names() { @has_usable_names() }
  claim @agrees_before(old self, night)
  claim if fails { identical(self, old self) }
  claim if succeeds {
    every later in @layouts[night - 1..] { identical(later, layout) }
  }

  claim succeeds
    == (layout.has_usable_names()
      and total_price(layout, brief.price_per_meter) <= brief.budget
      and changed_names(layout, (old self).before(night)).size <= brief.moves_per_day)

  claim if fails Refusal.over_budget(cost) {
    cost == total_price(layout, brief.price_per_meter) > brief.budget
  }

  claim if fails Refusal.out_of_moves(moves, limit) {
    moves == changed_names(layout, (old self).before(night)).size > limit
      and limit == brief.moves_per_day
  }

  if not layout.has_usable_names() { fail Refusal.bad_name }
  layout.check_budget_and_moves(brief, @before(night))
  for index in night - 1..nights_in_week { @layouts[index] = layout }
}

pub fn Plan.is_within_budget(self, brief: Brief) -> Bool {
  @layouts.all(layout => layout.cost(brief.price_per_meter) <= brief.budget)
}

pub fn Plan.is_within_moves(self, brief: Brief) -> Bool {
  every night in 1..=nights_in_week { @moves_for(night) <= brief.moves_per_day }
}

pub spec fn Plan.has_usable_names(self) -> Bool {
  opaque
  every layout in @layouts { layout.has_usable_names() }
}

// Whether the two have the same panels before the open night, or all week if there's none.
pub fn Plan.agrees_before(self, other: Plan, open_night: Night?) -> Bool {
  claim result
    == every night in 1..(open_night else (nights_in_week + 1)) { @on(night) == other.on(night) }

  closed = if open_night is some(night) { night - 1 } else { nights_in_week }
  @layouts[..closed] == other.layouts[..closed]
}

// Rules 1 and 4 of NOTES.md, without the code that works out the cost or counts the moves.
pub spec fn Plan.is_fair(self, brief: Brief) -> Bool {
  every index, layout in @layouts {
    total_price(layout, brief.price_per_meter) <= brief.budget
      and changed_names(layout, @layouts.get(index - 1) else Layout {}).size <= brief.moves_per_day
  }
}
