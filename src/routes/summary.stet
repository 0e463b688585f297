// The manager's figures for a period: in all, for each wine and for each representative.
part summary_terms

import error
import format
import json { Json }
import server/http { Request, Staff }
import server/verbs { Verbs }
import ../bottle { Bottle }
import ../fields { Rand }
import ../pour_log
import ../report { Report }
import ../state { database, State }
import ../tally { Count, Percent, Tally }
import ../terms
import ../visit { Visit }
import ../wine { Wine }

pub fn add_routes(edit router: http.Router<Text>) { router.read("GET /summary", show) }

// It includes `from` and not `to`.
data Period is http.Query { from: Moment?, to: Moment? }

fn Period.has(self, at: Moment) -> Bool {
  claim result
    == ((if @from is some(start) { start <= at }) and (if @to is some(stop) { at < stop }))

  (@from else at) <= at and not (@to is some(end) and end <= at)
}

data Tallies {
  total: Tally = Tally(),
  by_wine: Map<Text, Tally> = Map(),
  by_rep: Map<Text, Tally> = Map(),
}

fn Tallies.add_bottle(edit self, bottle: Bottle, wine: Wine, now: Moment) {
  claim every cell: Cell {
    @at(cell) == (old self).at(cell) + cell.of_bottle(bottle, wine, now)
  }

  @total.add_bottle(bottle, wine, now)
  @by_wine.get_or_insert(bottle.label.wine, Tally()).add_bottle(bottle, wine, now)
  @by_rep.get_or_insert(bottle.opened_by(), Tally()).add_bottle(bottle, wine, now)
}

fn wines_at(state: State, visit_id: Str, report: Report) -> Set<Text> {
  claim every id: Text { result.has(id) == is_about(state, visit_id, report, id) }

  labels = pour_log.tasted_at(state, visit_id) + report.labels()
  Set.of(labels.map<Text>(label => label.wine))
}

fn Tallies.add_visit(edit self, state: State, id: Str, visit: Visit, report: Report) {
  claim every cell: Cell {
    @at(cell) == (old self).at(cell) + cell.of_visit(state, id, visit, report)
  }

  @total.add_visit(visit.is_follow_up, report.orders)
  @by_rep.get_or_insert(visit.rep, Tally()).add_visit(visit.is_follow_up, report.orders)

  wines = wines_at(state, id, report)
  for wine in wines {
    invariant every cell: Cell {
      @at(cell)
        == (old self).at(cell)
          + if cell.scope is :wine(later) and _rest.has(later) {
            0
          } else {
            cell.of_visit(state, id, visit, report)
          }
    }

    orders = report.orders.filter(order => order.wine == wine)
    @by_wine.get_or_insert(wine, Tally()).add_visit(visit.is_follow_up, orders)
  }
}

fn add_up(state: State, period: Period, now: Moment) -> Tallies {
  spec bottles = state.bottles.contents()
  spec visits = state.visits.contents()

  // Every count on every line is the sum of what the period's bottles and visits add to it.
  claim every cell: Cell {
    result.at(cell)
      == cell.of_bottles(bottles, state, period, now) + cell.of_visits(visits, state, period)
  }

  var tallies = Tallies {}
  spec var bottles_left = bottles
  for row in state.bottles.all() {
    invariant bottles_left == _rest.rows_left()
    invariant every cell: Cell {
      tallies.at(cell) + cell.of_bottles(bottles_left, state, period, now)
        == cell.of_bottles(bottles, state, period, now)
    }

    proof one_bottle_less(bottles_left, row.key(), state, period, now)
    spec bottles_left = bottles_left.without(row.key())

    bottle = row.value()
    if period.has(bottle.opened_at) {
      tallies.add_bottle(bottle, state.wine(bottle.label.wine), now)
    }
  }

  spec var visits_left = visits
  for row in state.visits.all() {
    invariant visits_left == _rest.rows_left()
    invariant every cell: Cell {
      tallies.at(cell) + cell.of_visits(visits_left, state, period)
        == cell.of_bottles(bottles, state, period, now) + cell.of_visits(visits, state, period)
    }

    proof one_visit_less(visits_left, row.key(), state, period)
    spec visits_left = visits_left.without(row.key())

    visit = row.value()
    ending = visit.ending else continue
    report = ending.report else continue
    if period.has(ending.at) { tallies.add_visit(state, row.key(), visit, report) }
  }

  tallies
}

data Figures {
  counts: format.Flat<Tally>,
  waste_ml: Int,
  waste_percent: Percent?,
  sample_cost_per_sale: Rand?,
}

Figures is Json { writes_null = true }

fn figures(tally: Tally) -> Figures {
  Figures {
    counts: format.Flat(tally),
    waste_ml: tally.waste_ml(),
    waste_percent: tally.waste_percent(),
    sample_cost_per_sale: tally.sample_cost_per_sale(),
  }
}

data Line { id: Text, name: Text, figures: format.Flat<Figures> }

// The costliest waste comes first.
fn lines(tallies: Map<Text, Tally>, name_of: fn(Str) -> Text) -> List<Line> {
  entries = tallies.entry_list().sorted_by(entry => -entry.value.waste_cost)
  entries.map(entry => Line {
    id: entry.key,
    name: name_of(entry.key),
    figures: format.Flat(figures(entry.value)),
  })
}

data Summary is Json { total: Figures, by_wine: List<Line>, by_rep: List<Line> }

fn show(_: Staff<Text>, request: Request, period: Period) -> Summary {
  if period.from is some(start) and period.to is some(end) {
    error.check(start <= end, "the period ends before it begins", code: "bad_time")
  }

  now = Clock.now()
  tallies = database.read(request, state => add_up(state, period, now))
  (state, members) = (database.state(), database.members())
  Summary {
    total: figures(tallies.total),
    by_wine: lines(tallies.by_wine, id => state.wine(id).name),
    by_rep: lines(tallies.by_rep, id => members.get(id)?.name else panic("nobody is ever removed")),
  }
}
