// The manager's figures for a period: in all, for each wine and for each representative.
import error
import format
import json { Json }
import server/http { Request, Staff }
import server/verbs { Verbs }
import ../board
import ../fields { Rand }
import ../state { database, State }
import ../tally { Percent, Tally }

pub fn add_routes(edit router: http.Router<Text>) { router.read("GET /summary", show) }

// It includes `from` and not `to`.
data Period is http.Query { from: Moment?, to: Moment? }

fn Period.has(self, at: Moment) -> Bool {
  (@from else at) <= at and not (@to is some(end) and end <= at)
}

data Tallies {
  total: Tally = Tally(),
  by_wine: Map<Text, Tally> = Map(),
  by_rep: Map<Text, Tally> = Map(),
}

// A bottle belongs to the period in which it was opened, and a visit to the one of its report.
fn add_up(state: State, period: Period, now: Moment) -> Tallies {
  var tallies = Tallies {}
  for row in state.bottles.all() {
    bottle = row.value()
    if not period.has(bottle.opened_at) { continue }
    wine = state.wine(bottle.label.wine)
    tallies.total.add_bottle(bottle, wine, now)
    tallies.by_wine.get_or_insert(bottle.label.wine, Tally()).add_bottle(bottle, wine, now)
    tallies.by_rep.get_or_insert(bottle.rep, Tally()).add_bottle(bottle, wine, now)
  }

  for row in state.visits.all() {
    visit = row.value()
    ending = visit.ending else continue
    report = ending.report else continue
    if not period.has(ending.at) { continue }
    tallies.total.add_visit(visit.is_follow_up, report.orders)
    tallies.by_rep.get_or_insert(visit.rep, Tally()).add_visit(visit.is_follow_up, report.orders)

    labels = board.tasted_at(state, row.key()) + report.labels()
    for wine in Set.of(labels.map<Text>(label => label.wine)) {
      orders = report.orders.filter(order => order.wine == wine)
      tallies.by_wine.get_or_insert(wine, Tally()).add_visit(visit.is_follow_up, orders)
    }
  }

  tallies
}

data Figures {
  counts: format.Flat<Tally>,
  waste_ml: Int,
  waste_percent: Percent?,
  sample_cost_per_sale: Rand?,
}

Figures is Json { writes_null = true }

fn figures(tally: Tally) -> Figures {
  Figures {
    counts: format.Flat(tally),
    waste_ml: tally.waste_ml(),
    waste_percent: tally.waste_percent(),
    sample_cost_per_sale: tally.sample_cost_per_sale(),
  }
}

data Line { id: Text, name: Text, figures: format.Flat<Figures> }

// The costliest waste comes first.
fn lines(tallies: Map<Text, Tally>, name_of: fn(Str) -> Text) -> List<Line> {
  entries = tallies.entry_list().sorted_by(entry => -entry.value.waste_cost)
  entries.map(entry => Line {
    id: entry.key,
    name: name_of(entry.key),
    figures: format.Flat(figures(entry.value)),
  })
}

data Summary is Json { total: Figures, by_wine: List<Line>, by_rep: List<Line> }

fn show(_: Staff<Text>, request: Request, period: Period) -> Summary {
  if period.from is some(start) and period.to is some(end) {
    error.check(start <= end, "the period ends before it begins", code: "bad_time")
  }

  now = Clock.now()
  tallies = database.read(request, state => add_up(state, period, now))
  (state, members) = (database.state(), database.members())
  Summary {
    total: figures(tallies.total),
    by_wine: lines(tallies.by_wine, id => state.wine(id).name),
    by_rep: lines(tallies.by_rep, id => members.get(id)?.name else panic("nobody is ever removed")),
  }
}
