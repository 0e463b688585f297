// Days of any steps at all. These seldom crowd a board, or bring several records of one wine
// together, so boards.tests and late_records.tests each draw from fewer steps that do.
import server/scenarios
import ./driver { check_days }
import ./steps { Step }

with scenarios

test "the server agrees with the books through any run of working days" (steps: [Step; 100]) {
  set_time_limit(5m)
  check_days(steps)
}
