import ./geometry { Point }
import ./hamlet { Leg, clockwise, down, hamlet, shift_of, up }
import ./notes { Notes }
import ./review
import ./roads { Roads }
import ./shift { Shift }
import ./verdicts { Evidence, Finding, Status }

fn stretches_in(shift: Shift) -> List<Stretch> {
  reviewed = review.review(Roads(hamlet()), [], shift, Notes {})
  of(reviewed.track, reviewed.lifts)
}

fn lifting_on(lifted: Curb) -> Shift {
  shift_of(clockwise().map(curb => Leg { curb, lifts: if curb == lifted { 3 } else { 0 } }))
}

fn doubtful(shift: Shift, pins: List<Pin> = []) -> List<Curb> {
  stretches_in(shift).filter(it => it.is_doubtful(hamlet(), pins)).map(it => it.curb)
}

test "a stretch has its leg's times, speed and lifts" {
  north = stretches_in(lifting_on(down(2)))[2]
  expect (north.curb, north.from(), north.to()) == (down(2), 32, 87)

  // Nine of its twelve readings show 7 km/h, and the other three show 0.
  expect north.average_speed() == 5 and north.lifts() == 3
  expect north.other_blocks(hamlet()).is_empty()
}

test "readings that keep well to one side of their street are doubtful" {
  var shift = lifting_on(down(2))
  expect doubtful(shift).is_empty()
  for edit reading in shift.readings {
    if 32 <= reading.time <= 87 { reading.at.y -= 15.0 }
  }

  expect doubtful(shift) == [down(2)]
}

test "lifts where nobody lives are doubtful" { expect doubtful(lifting_on(up(0))) == [up(0)] }

type Second = Int where 0 <= it <= 140

test "a pin settles only the lifts that it covers" (from: Second, to: Second) {
  // The lifts are at 90, 105 and 120 s, and each is placed by the reading 3 s before it.
  is_settled = from <= 87 and 117 <= to
  expect doubtful(lifting_on(up(0)), pins: [Pin { from, to, block: 0 }]).is_empty() == is_settled
}

test "a pin settles only the readings that it covers" (from: Second, to: Second) {
  var shift = lifting_on(down(2))
  for edit reading in shift.readings {
    if 32 <= reading.time <= 87 { reading.at.y -= 15.0 }
  }

  left = shift.readings.count(it => 32 <= it.time <= 87 and not from <= it.time <= to)
  expect doubtful(shift, pins: [Pin { from, to, block: 2 }]).is_empty() == (left < 6)
}

type Along = Int where 0 <= it <= 120
type Across = Int where -45 <= it <= 45

test "a stretch can be moved to any street that its readings could have been matched to" (
  first: (Along, Across),
  others: List<(Along, Across)>,
) {
  // These are all within 45 m of North Street.
  readings =
    ([first] + others).map(((x, y)) => Reading { time: 0, at: Point(F64(x), F64(y)), speed: 0 })
  expect Stretch { curb: down(1), readings, lifted_at: [] }.other_blocks(hamlet()).has(2)
}

test "a stretch's lift may explain a nearby curb, unless that's collected or has a finding" {
  // This was matched to South Street, but is 20 m from North Street and 60 m from West Street.
  readings: List<Reading> = [Reading { time: 5, at: Point(60, 20), speed: 0 }]
  adrift = Stretch { curb: down(1), readings, lifted_at: [5] }
  evidence = Evidence { bins: 4, lifts: 0, jolts: 0, is_driven: false, is_in_gap: false }
  status = each(Status.passed, Status.missed, Status.unknown)
  north = Verdict { curb: each(down(2), up(2)), status, evidence, finding: none }
  expect that_may_explain(hamlet(), [adrift], north) == adrift
  expect that_may_explain(hamlet(), [Stretch { ..adrift, lifted_at: [] }], north) is none

  finding = Finding { curb: north.curb, outcome: :not_collected, note: "" }
  for other in [
    Verdict { ..north, curb: down(3) },
    Verdict { ..north, status: :collected },
    Verdict { ..north, status: :missed, finding },
  ] {
    expect that_may_explain(hamlet(), [adrift], other) is none
  }
}
