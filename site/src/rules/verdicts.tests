import ./hamlet { down, up }

const driven_past = Evidence { bins: 6, lifts: 0, jolts: 0, is_driven: true, is_in_gap: false }

fn status(evidence: Evidence, outcome: Outcome? = none) -> Status {
  findings: List<Finding> = if outcome is some(found) {
    [Finding { curb: down(1), outcome: found, note: "" }]
  } else {
    []
  }

  judge(down(1), evidence, findings).status
}

test "two bins in three make a collection" {
  expect status(Evidence { ..driven_past, lifts: 4 }) == :collected
  expect status(Evidence { ..driven_past, lifts: 3 }) == :passed
}

test "driving past isn't service, even with jolts or no bins to lift" {
  expect status(Evidence { ..driven_past, jolts: 6 }) == :passed
  expect status(Evidence { ..driven_past, bins: 0 }) == :passed
}

expect status(Evidence { ..driven_past, is_driven: false }) == :missed

test "a gap makes a curb unknown, unless it was seen to be collected" {
  expect status(Evidence { ..driven_past, is_in_gap: true }) == :unknown
  expect status(Evidence { ..driven_past, is_in_gap: true, is_driven: false }) == :unknown
  expect status(Evidence { ..driven_past, is_in_gap: true, lifts: 6 }) == :collected
}

test "the supervisor can settle a doubt either way" {
  expect status(Evidence { ..driven_past, is_in_gap: true }, outcome: :collected) == :collected
  expect status(Evidence { ..driven_past, lifts: 1 }, outcome: :collected) == :collected
  expect status(Evidence { ..driven_past, is_in_gap: true }, outcome: :not_collected) == :missed
  expect status(Evidence { ..driven_past, lifts: 6 }, outcome: :not_collected) == :missed
}

test "she can't turn a drive past into a collection" {
  expect status(Evidence { ..driven_past, jolts: 6 }, outcome: :collected) == :passed
}

test "a finding on one side of the street leaves the other alone" {
  finding = Finding { curb: up(1), outcome: :not_collected, note: "" }
  expect judge(down(1), Evidence { ..driven_past, lifts: 6 }, [finding]).status == :collected
}
