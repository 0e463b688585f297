// Comparing the server's replies with the books in books.tests.
import json
import server/scenarios { Reply }
import ../books { Books, Call, Figures, Item, Refusals, Scope }
import ../scene { Person, column, now, refusal, time_at }

pub fn lineup_at(reply: Reply, path: Str) -> List<Item> {
  json.decode<List<Item>>(reply.json_at(path))
}

pub fn calls_on(board: Reply) -> List<Call> {
  List.filled_by(board.int_at("visits.size"), i => Call {
    restaurant: board.text_at("visits.{i}.restaurant.id"),
    area: board.text_at("visits.{i}.restaurant.area"),
    expected_at: time_at(board, "visits.{i}.expected_at"),
    lineup: lineup_at(board, "visits.{i}.lineup"),
  })
}

// The server reads its clock at some instant between a request and its reply. A first call that's
// expected at once says which, and otherwise it makes no difference.
pub fn answered_at(calls: [Call], sent_at: Moment) -> Moment {
  if calls.first()?.expected_at is some(at) and sent_at <= at <= now() { at } else { sent_at }
}

pub fn check_board(books: Books, rep: Text, sent_at: Moment, board: Reply) {
  calls = calls_on(board)
  expect calls == books.board(rep, answered_at(calls, sent_at))

  spoiled = books.bottles.filter(
    (_, it) => it.rep == rep and it.left() > 0 and books.spoils_at(it) <= now()
  )
  pour_away = column(board, "pour_away", "id")
  expect pour_away == spoiled.keys()

  // These are the spec's own rules, in case the books choose as wrongly as the server does.
  for place, call in calls {
    (visit, lineup, at) =
      (books.visits[board.text_at("visits.{place}.id")], call.lineup, call.expected_at)
    expect visit.rep == rep and visit.restaurant == call.restaurant and visit.ended_at is none
    expect at >= sent_at
    expect books.restaurants[visit.restaurant].profile.sees_callers(at)
      or not visit.tasted.is_empty()
    for item in lineup {
      expect not books.restaurants[visit.restaurant].declined.has(item.label())
      if item.bottle is some(id) { expect books.will_do(books.bottles[id], visit, at) }
    }

    // The first call is made with the bag as it is, so a new bottle means that no open one is
    // spare.
    if place == 0 and lineup.any(item => item.source == "new") {
      for _, bottle in books.bottles {
        is_poured = visit.tasted.any(label => label.wine == bottle.label.wine)
        if books.will_do(bottle, visit, at) and not is_poured {
          expect lineup.any(item => item.wine == bottle.label.wine and item.source == "open")
        }
      }
    }
  }
}

// Each wine or representative with anything to count has one line, with the costliest waste first.
fn check_lines(summary: Reply, list: Str, expected: Map<Text, Figures>) {
  paths = List.filled_by(summary.int_at("{list}.size"), i => "{list}.{i}")
  lines = Map.of(
    paths,
    path => (summary.text_at("{path}.id"), json.decode<Figures>(summary.json_at(path))),
  )
  expect lines == expected.filter((_, figures) => figures.bottles_opened + figures.visits > 0)
  expect lines.size == paths.size and lines.values().map(line => -line.waste_cost).is_sorted()
}

fn check_summary(books: Books, manager: Person, reps: [Text], query: Str, scope: Scope) {
  summary = manager.get("/summary{query}")
  at = now()
  expect json.decode<Figures>(summary.json_at("total")) == books.figures(scope, at)

  by_wine = Map.of(books.wines.keys(), wine => (wine, books.figures(Scope { ..scope, wine }, at)))
  check_lines(summary, "by_wine", by_wine)

  by_rep = Map.of(reps, rep => (rep, books.figures(Scope { ..scope, rep }, at)))
  check_lines(summary, "by_rep", by_rep)
}

// The period begins and ends at the very instant of an opening or a report.
fn check_summaries(books: Books, manager: Person, reps: [Text]) {
  check_summary(books, manager, reps, "", Scope { from: Moment.epoch(), to: now() + 1h })

  openings = books.bottles.values().map(bottle => bottle.opened_at)
  times = (openings + books.visits.values().filter_map(visit => visit.ended_at)).sorted()
  if times.is_empty() { return }
  (from, to) = (times[times.size / 4], times[times.size * 3 / 4])
  check_summary(books, manager, reps, "?from={from}&to={to}", Scope { from, to })
}

// A request is accepted unless there's cause to refuse it, and then its refusal names a true cause.
pub fn is_accepted(reply: Reply, status: Int, refusals: Refusals) -> Bool {
  causes = refusals.filter(it => it.1).map<Text>(it => it.0)
  if causes.is_empty() {
    expect reply.status() == status
  } else {
    expect causes.has(refusal(reply))
  }

  causes.is_empty()
}

// Checks every board, lineup and bag, and the summary. `reps` is by id.
pub fn check_all(books: Books, manager: Person, reps: Map<Text, Person>) {
  for rep, client in reps { check_board(books, rep, now(), client.get("/calls")) }
  for id, visit in books.booked() {
    expect lineup_at(reps[visit.rep].get("/visits/{id}"), "lineup") == books.lineup(visit, now())
  }

  for rep, client in reps {
    bag = client.get("/bottles?status=unfinished&limit=200")
    ids = column(bag, "items", "id")
    expect ids.reversed() == books.bottles.filter((_, it) => it.rep == rep and it.left() > 0).keys()
  }

  check_summaries(books, manager, reps.keys())
}
