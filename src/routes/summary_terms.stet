// What a summary's counts should be, in terms of the stored rows. Only claims use this.
part of summary

// One line of a summary.
type Scope = total | wine(Text) | rep(Text)

// One count on one line.
data Cell { scope: Scope, count: Count }

// A wine or a representative that has no line counts as 0.
spec fn Tallies.at(self, cell: Cell) -> Int {
  match cell.scope {
    :total => @total.count(cell.count)
    :wine(id) => if @by_wine.get(id) is some(tally) { tally.count(cell.count) } else { 0 }
    :rep(id) => if @by_rep.get(id) is some(tally) { tally.count(cell.count) } else { 0 }
  }
}

spec fn Cell.of_bottle(self, bottle: Bottle, wine: Wine, now: Moment) -> Int {
  is_counted = match @scope {
    :total => true
    :wine(id) => bottle.label.wine == id
    :rep(id) => bottle.opened_by() == id
  }

  if is_counted { @count.of_bottle(bottle, wine, now) } else { 0 }
}

spec fn Cell.of_visit(self, state: State, visit_id: Str, visit: Visit, report: Report) -> Int {
  match @scope {
    :total => @count.of_visit(visit.is_follow_up, report.orders)
    :rep(id) if visit.rep == id => @count.of_visit(visit.is_follow_up, report.orders)
    :wine(id) if is_about(state, visit_id, report, id) => {
      @count.of_visit(visit.is_follow_up, report.orders.filter(order => order.wine == id))
    }
    else => 0
  }
}

// A wine's visits are those at which it was poured, ordered or declined.
spec fn is_about(state: State, visit_id: Str, report: Report, wine_id: Str) -> Bool {
  terms.has_poured(state, visit_id, wine_id)
    or report.orders.any(order => order.wine == wine_id)
    or report.declined.any(label => label.wine == wine_id)
}

// A bottle belongs to the period in which it was opened.
spec fn Cell.of_bottles(
  self,
  bottles: SpecMap<Text, Bottle>,
  state: State,
  period: Period,
  now: Moment,
) -> Int {
  bottles.entry_list().sum(row => @of_bottle_in(row.value, state, period, now))
}

spec fn Cell.of_bottle_in(self, bottle: Bottle, state: State, period: Period, now: Moment) -> Int {
  wine = state.wines.row(bottle.label.wine) else return 0
  if period.has(bottle.opened_at) { @of_bottle(bottle, wine, now) } else { 0 }
}

// A visit belongs to the period of its report.
spec fn Cell.of_visits(self, visits: SpecMap<Text, Visit>, state: State, period: Period) -> Int {
  visits.entry_list().sum(row => @of_visit_in(row.key, row.value, state, period))
}

spec fn Cell.of_visit_in(self, id: Str, visit: Visit, state: State, period: Period) -> Int {
  ending = visit.ending else return 0
  report = ending.report else return 0
  if period.has(ending.at) { @of_visit(state, id, visit, report) } else { 0 }
}

proof fn one_bottle_less(
  bottles: SpecMap<Text, Bottle>,
  id: Text,
  state: State,
  period: Period,
  now: Moment,
) {
  claim if bottles.get(id) is some(bottle) {
    every cell: Cell {
      cell.of_bottles(bottles, state, period, now)
        == cell.of_bottles(bottles.without(id), state, period, now)
          + cell.of_bottle_in(bottle, state, period, now)
    }
  }
}

proof fn one_visit_less(visits: SpecMap<Text, Visit>, id: Text, state: State, period: Period) {
  claim if visits.get(id) is some(visit) {
    every cell: Cell {
      cell.of_visits(visits, state, period)
        == cell.of_visits(visits.without(id), state, period)
          + cell.of_visit_in(id, visit, state, period)
    }
  }
}
