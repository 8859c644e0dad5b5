import ../circuit { circuits }
import ../study { Case }
import ../tests/samples { case_at, study_of }
import ./lanes

test "a guess for an ordinary battery is a little too high" {
  case = each(case_at(25, 0), case_at(0, 400), case_at(-20, 500))
  all = circuits(study_of([Case { ..case, capacity: 10.0 }]))
  expect 0.0 < likely_need(all[0]) - lanes.drain(all, [0.0])[0].lowest_safe < 40.0
}
