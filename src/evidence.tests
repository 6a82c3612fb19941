const flow = Place { procedure: "TP-1", revision: 2, step: 1 }
const leak = Place { procedure: "TP-1", revision: 2, step: 2 }
const old_flow = Place { procedure: "TP-1", revision: 1, step: 1 }

// The status of a requirement that `flow` and `leak` verify.
fn status_of(passes: [(Place, Int)], failures: [(Place, Int?)] = []) -> Status {
  case = Case {
    places: Set.of([flow, leak]),
    passes: passes.map(((place, performed)) => Pass { place, performed }),
    failures: failures.map(((place, retest_approved)) => Failure { place, retest_approved }),
  }

  case.status()
}

expect Case {}.status() == :uncovered
expect Case { failures: [Failure { place: old_flow, retest_approved: 1 }] }.status() == :failed
expect status_of([]) == :incomplete
expect status_of([(flow, 1), (flow, 2)]) == :incomplete
expect status_of([(flow, 1), (leak, 2)]) == :passed

test "a failure is answered only by a pass of its own step, after the approval" {
  expect status_of([(flow, 5), (leak, 6)], [(flow, none)]) == :failed
  expect status_of([(flow, 1), (leak, 6)], [(flow, 4)]) == :failed
  expect status_of([(flow, 4), (leak, 6)], [(flow, 4)]) == :failed
  expect status_of([(flow, 5), (leak, 2), (flow, 1)], [(flow, 4)]) == :passed_on_retest
  expect status_of([(flow, 5), (leak, 6)], [(flow, 4), (flow, 9)]) == :failed
  expect status_of([(flow, 5)], [(flow, 4)]) == :incomplete
}

test "a new revision doesn't leave a failure behind" {
  expect status_of([(flow, 5), (leak, 6)], [(old_flow, none)]) == :failed
  expect status_of([(flow, 1), (leak, 2)], [(old_flow, 4)]) == :failed
  expect status_of([(flow, 5), (leak, 6)], [(old_flow, 4)]) == :passed_on_retest
}
