// A player's panels: what they cost, where they may stand, and how many may change in a day.
part layout_meaning

import json { Json }
import ./brief { Brief, Name, Percent, Prices }
import ./geometry { Point, Segment }
import ./panel_names { PanelName, fits_in_a_path }
import ./rays { segments_touch }

pub table Material | reflects_percent: Percent {
  reflector        | 95
  absorber         | 0
}

pub data Panel is Json { kind: Material, from: Point, to: Point }

pub fn Panel.segment(self) -> Segment { Segment { from: @from, to: @to } }

pub fn Panel.cost(self, prices: Prices) -> Int {
  claim result == price_of(self, prices)

  price = match @kind {
    :reflector => prices.reflector
    :absorber => prices.absorber
  }

  price * @segment().started_meters()
}

pub const max_panels = 24

// Its keys aren't PanelNames, because older saved data may have others.
pub data Layout { panels: Map<Name, Panel> = Map() }

pub fn Layout.has_usable_names(self) -> Bool { @panels.all((name, _) => fits_in_a_path(name)) }

pub fn Layout.by_name(self) -> List<MapEntry<Name, Panel>> {
  claim is_permutation(result, @panels.entry_list()) and result.sorted((a, b) => a.key < b.key)

  @panels.entry_list().sorted_by(it => it.key[..])
}

pub proof fn order_is_ignored(one: Layout, other: Layout) {
  require one.panels == other.panels
  claim identical(one.by_name(), other.by_name())

  (a, b) = (one.by_name(), other.by_name())
  permutation_of_equal_maps(one.panels, other.panels)
  permutation_distinct(b, other.panels.entry_list(), it => it.key)
  permutation_sorted(a, b, (x, y) => x.key < y.key)
}

pub fn Layout.cost(self, prices: Prices) -> Int {
  claim result == total_price(self, prices)

  @panels.values().sum(it => it.cost(prices))
}

// Counts the panels that were put up, moved or taken down. One that's back where it was is free.
pub fn Layout.moves_since(self, earlier: Layout) -> Int {
  claim result >= 0 and (result == 0) == (@panels == earlier.panels)
  claim result == changed_names(self, earlier).size

  put_up_or_moved = @panels.count((name, panel) => earlier.panels.get(name) != panel)
  put_up_or_moved + earlier.panels.count((name, _) => not @panels.has(name))
}

pub type Obstacle = wall(Name) | panel(Name) | seat(Name) | performer(Name, night: Int)

pub type Refusal =
  | no_length
  | in_the_way(panel: Name, obstacle: Obstacle)
  | too_many_panels(count: Int)
  | over_budget(cost: Int)
  | bad_name
  | out_of_moves(moves: Int, limit: Int)

// Returns the layout with this panel under this name, or without the name if the panel is none.
// `yesterday` is the layout that the last concert was played in.
pub fn Layout.with_panel(
  self,
  name: PanelName,
  panel: Panel?,
  brief: Brief,
  yesterday: Layout,
) -> Layout {
  claim if succeeds { total_price(result, brief.price_per_meter) <= brief.budget }
  claim if succeeds { result.moves_since(yesterday) <= brief.moves_per_day }
  claim if succeeds {
    every other: Name {
      result.panels.get(other) == if other == name { panel } else { @panels.get(other) }
    }
  }

  claim succeeds == @can_take(name, panel, brief, yesterday)
  claim if succeeds and @has_usable_names() { result.has_usable_names() }

  // A refusal's numbers are what the change would have come to.
  claim if fails Refusal.too_many_panels(count) {
    count == @panels.count((other, _) => other != name) + 1 > 24
  }

  claim if fails Refusal.over_budget(cost) {
    cost == price_after(self, name, panel, brief.price_per_meter) > brief.budget
  }

  claim if fails Refusal.out_of_moves(moves, limit) {
    moves == moves_after(self, name, panel, yesterday) > limit and limit == brief.moves_per_day
  }

  // Taking a panel down never costs anything.
  claim if panel is none and total_price(self, brief.price_per_meter) <= brief.budget {
    never fails Refusal.over_budget(_)
  }

  var next = copy self
  _ = next.panels.swap_remove(name)
  if panel is some(placed) {
    @check_room(name, placed.segment(), brief)
    next.panels[name] = placed
  }

  proof moves_after_one_change(self, next, name, yesterday)
  next.check_budget_and_moves(brief, yesterday)
  next
}

fn Layout.check_budget(self, brief: Brief) {
  cost = @cost(brief.price_per_meter)
  if cost > brief.budget { fail Refusal.over_budget(cost) }
}

pub fn Layout.check_budget_and_moves(self, brief: Brief, yesterday: Layout) {
  @check_budget(brief)
  moves = @moves_since(yesterday)
  if moves > brief.moves_per_day { fail Refusal.out_of_moves(moves, brief.moves_per_day) }
}

// Returns a layout with just these panels, however many moves it would take.
pub fn trial_layout(panels: Map<Name, Panel>, brief: Brief) -> Layout {
  claim if succeeds { result.panels == panels }
  claim succeeds == can_stand(Layout { panels }, brief)
  claim if fails Refusal.too_many_panels(count) { count == panels.size > 24 }
  claim if fails Refusal.over_budget(cost) {
    cost == total_price(Layout { panels }, brief.price_per_meter) > brief.budget
  }

  layout = Layout { panels }
  for name, panel in panels { layout.check_room(name, panel.segment(), brief) }
  layout.check_budget(brief)
  layout
}

// Fails unless the panel can stand among those that have other names.
fn Layout.check_room(self, name: Name, panel: Segment, brief: Brief) {
  claim succeeds == has_room_for(self, name, panel, brief)
  claim never fails Refusal.over_budget(_)

  if panel.from == panel.to { fail Refusal.no_length }
  if @obstacle_to(name, panel, brief) is some(it) { fail Refusal.in_the_way(name, it) }
  count = if @panels.has(name) { @panels.size } else { @panels.size + 1 }
  if count > max_panels { fail Refusal.too_many_panels(count) }
}

fn Layout.obstacle_to(self, name: Name, panel: Segment, brief: Brief) -> Obstacle? {
  if brief.walls.first_where(it => segments_touch(panel, it.segment())) is some(wall) {
    return :wall(wall.name)
  }

  for other, it in @panels {
    if other != name and segments_touch(panel, it.segment()) { return :panel(other) }
  }

  if brief.seats.first_where(it => panel.crowds(it.at)) is some(seat) { return :seat(seat.name) }

  // A panel stays up until it's moved, so it has to suit every evening of the week.
  for index, evening in brief.program {
    if evening.performers.first_where(it => panel.crowds(it.at)) is some(performer) {
      return :performer(performer.name, index + 1)
    }
  }

  none
}
