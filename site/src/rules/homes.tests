import ./geometry { Point }
import ./hamlet { down, hamlet, up }
import ./lifts { Place }
import ./shift { Reading }
import ./track { Fix }
import ./verdicts { Evidence }

fn lift_at(time: Time, along: F64, place: Place = :at(down(1))) -> Lift {
  fix = Fix { reading: Reading { time, at: Point(0, 0), speed: 0 }, leg: 0, along }
  Lift { time, place, fix }
}

// The time of each home's lift, or 0 if it has none.
fn tied(lifts: List<Lift>, places: List<F64> = [34.0, 50.0, 66.0, 82.0]) -> List<Int> {
  homes = places.map(along => Home { number: 1, along })
  lift_times(homes, lifts, down(1)).map(time => Int(time else 0))
}

test "the lifts go to the homes that make the total least, and not each to its nearest" {
  expect tied([lift_at(10, 44.0), lift_at(20, 52.0), lift_at(30, 80.0)]) == [10, 20, 0, 30]
}

test "a tie goes to the home that the truck reaches first" {
  expect tied([lift_at(10, 58.0)]) == [0, 10, 0, 0]
  expect tied([lift_at(10, 50.0), lift_at(20, 50.0)]) == [10, 20, 0, 0]

  // Rounding makes the second of these distances a little shorter.
  expect tied([lift_at(10, 49.1)], places: [34.0, 64.2 - 1e-13]) == [10, 0]
}

test "of five lifts, the four earliest go to the four homes, in their order along the curb" {
  lifts: List<Lift> = [
    lift_at(50, 34.0), lift_at(10, 60.0), lift_at(20, 45.0), lift_at(40, 99.0), lift_at(30, 61.0),
  ]
  expect tied(lifts) == [20, 10, 30, 40]
}

test "a jolt, a lift in a gap and a lift across the street go to no home" {
  place = each(Place.jolt(down(1)), Place.unplaced, Place.at(up(1)))
  expect tied([lift_at(10, 34.0, place: place), lift_at(20, 66.0)]) == [0, 0, 20, 0]
}

expect tied([]) == [0, 0, 0, 0]
expect tied([lift_at(10, 34.0)], places: []) == []

test "a doubt comes before a home's own lift" {
  evidence = Evidence { bins: 4, lifts: 1, jolts: 0, is_driven: true, is_in_gap: false }
  verdict = Verdict { curb: down(1), status: :passed, evidence, finding: none }
  lifts = [lift_at(10, 50.0)]
  expect answers(hamlet(), verdict, lifts, false) == [:no_lift, :lifted(10), :no_lift, :no_lift]
  expect answers(hamlet(), verdict, lifts, true) == List.filled(4, Answer.check_first)
}

// Every way to choose some of the homes from `first` on, with the earliest homes first.
fn choices(count: Int, first: Int, homes: Int) -> List<List<Int>> {
  if count == 0 { return [[]] }
  var all = List<List<Int>>()
  for home in first..homes {
    for rest in choices(count - 1, home + 1, homes) { all.push([home] + rest) }
  }

  all
}

// A slow model of `lift_times`, which shares no code with it. It keeps the earliest lifts, tries
// every choice of homes for them, and takes the first whose total distance is least. Places are
// whole numbers, so its ties are exact.
fn slowly_tied(lifts: List<(Int, Int)>, homes: List<Int>) -> List<Int> {
  var kept = lifts.sorted_by(((time, _)) => time)
  while kept.size > homes.size { _ = kept.pop() }
  kept.sort_by(((time, along)) => (along, time))
  var best = List<Int>(), least = Int.max_value()
  for choice in choices(kept.size, 0, homes.size) {
    var total = 0
    for i, home in choice { total += (kept[i].1 - homes[home]).abs() }
    if total < least { (best, least) = (copy choice, total) }
  }

  List.filled_by(homes.size, home => best.find(home).map(i => kept[i].0) else 0)
}

// These are few, so that ties are common.
type Step = Int where 0 <= it <= 12
type Second = Int where 1 <= it <= 99

test "the homes are those that trying every choice gives" (
  drawn: List<(Second, Step)>,
  steps: List<Step>,
) {
  homes: List<Int> = Set.of(steps).map(it => Int(it)).sorted()
  var lifts = List<(Int, Int)>()
  for (time, step) in drawn {
    if not lifts.any(it => it.0 == time) { lifts.push((time, step)) }
  }

  // A step of 7.3 m can't be held exactly, so the code meets rounding that the model doesn't.
  expect tied(
    lifts.map(((time, step)) => lift_at(Time(time), 7.3 * F64(step))),
    places: homes.map(step => 7.3 * F64(step)),
  ) == slowly_tied(lifts, homes)
}
