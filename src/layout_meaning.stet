// What a layout's price and its moves mean, and when a change to it has to be accepted.
part of layout

spec fn price_of(panel: Panel, prices: Prices) -> Int {
  claim result >= 0

  panel.segment().started_meters()
    * if panel.kind is :absorber { prices.absorber } else { prices.reflector }
}

pub spec fn total_price(layout: Layout, prices: Prices) -> Int {
  layout.panels.values().sum(panel => price_of(panel, prices))
}

// Each name whose panel differs between the two, just once.
pub spec fn changed_names(layout: Layout, earlier: Layout) -> [Name] {
  claim every name: Name {
    result.has(name) == (layout.panels.get(name) != earlier.panels.get(name))
  }

  claim result.all_distinct(name => name)

  removed = earlier.panels.keys().filter(name => not layout.panels.has(name))
  proof filter_keeps_distinct(earlier.panels.keys(), name => not layout.panels.has(name))
  names = layout.panels.keys() + removed
  prove names.all_distinct(name => name)
  proof filter_keeps_distinct(names, name => layout.panels.get(name) != earlier.panels.get(name))
  names.filter(name => layout.panels.get(name) != earlier.panels.get(name))
}

// A change is only refused if the panel can't stand there, costs too much, or is a move too many.
pub spec fn Layout.can_take(
  self,
  name: Name,
  panel: Panel?,
  brief: Brief,
  yesterday: Layout,
) -> Bool {
  (panel is not some(placed) or has_room_for(self, name, placed.segment(), brief))
    and price_after(self, name, panel, brief.price_per_meter) <= brief.budget
    and moves_after(self, name, panel, yesterday) <= brief.moves_per_day
}

// Each panel has room beside the others, and together they're within the budget.
spec fn can_stand(layout: Layout, brief: Brief) -> Bool {
  total_price(layout, brief.price_per_meter) <= brief.budget
    and every name, panel in layout.panels { has_room_for(layout, name, panel.segment(), brief) }
}

spec fn has_room_for(layout: Layout, name: Name, panel: Segment, brief: Brief) -> Bool {
  panel.from != panel.to
    and (layout.panels.size < 24 or (layout.panels.size == 24 and layout.panels.has(name)))
    and every wall in brief.walls { not segments_touch(panel, wall.segment()) }
    and every other, it in layout.panels {
      other == name or not segments_touch(panel, it.segment())
    }
    and every seat in brief.seats { not panel.crowds(seat.at) }
    and every evening in brief.program {
      every it in evening.performers { not panel.crowds(it.at) }
    }
}

// The panel that had this name is refunded, and the new one is paid for.
spec fn price_after(layout: Layout, name: Name, panel: Panel?, prices: Prices) -> Int {
  refund = if layout.panels.get(name) is some(it) { price_of(it, prices) } else { 0 }
  total_price(layout, prices) - refund + if panel is some(it) { price_of(it, prices) } else { 0 }
}

// A name is one move however often it changes, and none if it ends up as it was yesterday.
spec fn moves_after(layout: Layout, name: Name, panel: Panel?, yesterday: Layout) -> Int {
  others = changed_names(layout, yesterday).filter(other => other != name)
  others.size + if panel == yesterday.panels.get(name) { 0 } else { 1 }
}

proof fn moves_after_one_change(was: Layout, now: Layout, name: Name, yesterday: Layout) {
  require every other: Name {
    other == name or now.panels.get(other) == was.panels.get(other)
  }

  claim changed_names(now, yesterday).size
    == moves_after(was, name, now.panels.get(name), yesterday)

  changed = changed_names(now, yesterday)
  others = changed_names(was, yesterday).filter(other => other != name)
  filter_keeps_distinct(changed_names(was, yesterday), other => other != name)
  expected = if changed.has(name) { others + [name] } else { others }

  // Neither list has a name twice, and each has all of the other's.
  pigeonhole(changed, it => it, expected)
  pigeonhole(expected, it => it, changed)
}

proof fn filter_keeps_distinct(names: [Name], keep: fn(Name) -> Bool) {
  require names.all_distinct(name => name)
  claim names.filter(keep).all_distinct(name => name)

  if names.size > 0 { filter_keeps_distinct(names[..names.size - 1], keep) }
}
