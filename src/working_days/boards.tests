// Days that are all about the order and the times of Ann's board.
import server/scenarios
import ./driver { check_days }
import ./steps { Area, Choice, Hours, Outcome, Shift, Site, Step, ann, newest, starting_hour }

with scenarios

// Here every restaurant has a site from the start, and boards keep being asked for and worked off.
type Errand =
  | ask(more: Choice)
  | book(restaurant: Choice)
  | begin(visit: Choice)
  | call(visit: Choice)
  | cancel(visit: Choice)
  | other(Step)

fn Errand.step(self) -> Step {
  undecided = Outcome { verdicts: [:undecided; 3], is_followed_up_soon: true }
  match self {
    :ask(more) => :ask(ann, more)
    :book(restaurant) => :book(ann, restaurant)
    :begin(visit) => :begin(ann, visit)
    :call(visit) => :call(ann, visit, :tasting, undecided)
    :cancel(visit) => :cancel(visit)
    :other(step) => step
  }
}

test "boards follow areas and hours" (sites: [Site; 5], errands: [(Errand, Errand, Hours); 20]) {
  set_time_limit(5m)
  map: List<Step> = List.filled_by(5, i => Step.relocate(i, sites[i]))
  check_days(
    map + errands.flat_map(((first, second, hours)) => [
      first.step(),
      second.step(),
      Step.wait(hours),
    ])
  )
}

// Here each restaurant sees callers for just one of the next few hours, so a call easily crowds out
// another. Ann books one or two, and asks for more. They're all canceled before the next day.
data TightDay { slots: [(Area?, Choice); 5], own: [Choice; 2], more: Choice }

fn TightDay.steps(self) -> List<Step> {
  map = List.filled_by(5, i => {
    (area, delay) = @slots[i]
    Step.relocate(i, Site {
      area,
      shifts: [Shift { day: none, from: starting_hour + delay, extension: 0 }, none],
    })
  })

  map
    + @own.map(restaurant => Step.book(ann, restaurant))
    + [Step.ask(ann, @more)]
    + List.filled(5, Step.cancel(newest))
    + List.filled(2, Step.wait(12))  // to the same hour tomorrow
}

test "asking for calls never puts a visit off" (days: [TightDay; 6]) {
  set_time_limit(5m)
  check_days(days.flat_map(day => day.steps()))
}
