import ./calls { Call, Decision }
import ./geometry { Point }
import ./hamlet { Leg, clockwise, down, hamlet, shift_of, up }
import ./matching { Pin }
import ./notes { Closure }
import ./shift { Reading, Time }
import ./verdicts { Finding, Outcome, Status }

// The truck goes clockwise. It collects West Street, tears down North Street with its arm rattling,
// collects East Street in the dark and Far Close in the light, and lifts one bin on South Street.
fn a_bad_day(notes: Notes) -> Review {
  shift = shift_of([
    Leg { curb: down(0) },
    Leg { curb: up(3), lifts: 4 },
    Leg { curb: down(2), lifts: 4, is_fast: true },
    Leg { curb: down(4), lifts: 4, is_dark: true },
    Leg { curb: down(5), lifts: 3 },
    Leg { curb: up(5), lifts: 4 },
    Leg { curb: up(1), lifts: 1 },
    Leg { curb: up(0) },
  ])

  review(Roads(hamlet()), [up(3), down(3), down(4), up(5), up(1), up(3)], shift, notes)
}

fn statuses(reviewed: Review) -> List<(Curb, Status)> {
  reviewed.verdicts.map(it => (it.curb, it.status))
}

test "each planned curb is judged once, and the far side of a street gets no credit" {
  expect statuses(a_bad_day(Notes {})) == [
    (up(3), :collected),
    (down(3), :missed),
    (down(4), :unknown),
    (up(5), :collected),
    (up(1), :passed),
  ]
}

// The truck goes clockwise. Its readings on North Street, from 32 s to 87 s, show 7 km/h, apart
// from those at `slow_times`.
fn crawl(lift_times: List<Time>, slow_times: List<Time>, slow_speed: Int = 0) -> Shift {
  legs = clockwise().map(curb => Leg { curb, lifts: if curb == down(2) { 1 } else { 0 } })
  var shift = Shift { ..shift_of(legs), lifts: lift_times }
  for edit reading in shift.readings {
    if 32 <= reading.time <= 87 {
      reading.speed = if slow_times.has(reading.time) { slow_speed } else { 7 }
    }
  }

  shift
}

fn judged(shift: Shift, curb: Curb = down(2)) -> (Status, Size) {
  verdict = review(Roads(hamlet()), [curb], shift, Notes {}).verdicts[0]
  (verdict.status, verdict.evidence.lifts)
}

test "a truck that never stops has only passed, whatever its arm logs or the supervisor says" {
  shift = crawl([45, 60, 75], [])
  expect judged(shift) == (:passed, 0)

  vouched = Notes { findings: [Finding { curb: down(2), outcome: :collected, note: "" }] }
  reviewed = review(Roads(hamlet()), [down(2)], shift, each(Notes {}, vouched))
  expect statuses(reviewed) == [(down(2), :passed)] and reviewed.return_trip.stops == [down(2)]
  expect not reviewed.verdicts[0].evidence.allows(:collected)
}

test "only the lifts beside a reading of 0 km/h count" {
  expect judged(crawl([45, 60, 75], [47, 62, 77])) == (:collected, 3)
  expect judged(crawl([45, 60, 75], [47, 62])) == (:passed, 2)
  expect judged(crawl([45, 60, 75], [47, 62, 77], slow_speed: 1)) == (:passed, 0)
}

test "an arm that rattles while the truck stands doesn't collect a curb" {
  stops: List<Time> = [52, 57, 67, 72]
  expect judged(crawl([50, 51, 53], stops)) == (:passed, 1)
  expect judged(crawl([50, 50, 50], stops)) == (:passed, 1)
  expect judged(crawl([74, 50, 66, 58], stops)) == (:passed, 1)
  expect judged(crawl([50, 59, 68], stops)) == (:collected, 3)
}

test "the start and the end of a shift don't show the truck standing on the depot's drive" {
  // The first reading is at 2 s and the last at 132 s, both at 29 km/h.
  expect judged(crawl([1, 134], []), curb: each(down(0), up(0))) == (:passed, 0)
}

test "the return trip takes in unknown curbs only when it's asked to" {
  expect a_bad_day(Notes {}).return_trip.stops.map(it => it.index()).sorted() == [3, 6]
  expect a_bad_day(Notes { revisits_unknown: true }).return_trip.stops.has(down(4))
}

test "a miss that the supervisor confirms joins the return trip" {
  finding = Finding { curb: down(4), outcome: :not_collected, note: "" }
  expect a_bad_day(Notes { findings: [finding] }).return_trip.stops.has(down(4))
}

test "a miss on a blocked street stays on the list" {
  back = a_bad_day(Notes { closures: [Closure { block: 3, reason: "Flooded" }] }).return_trip
  expect back.stops == [up(1)] and back.waiting == [down(3)]
}

fn home_at(curb: Curb, home: Size) -> Address { Address { curb, home } }

fn promising(addresses: List<Address>) -> Notes {
  Notes { decisions: Map.of(addresses, it => (it, Decision.promised)) }
}

test "promised bins on a collected curb make one stop for them alone, in driving order" {
  reviewed = a_bad_day(promising([home_at(up(3), 2), home_at(up(3), 0)]))
  expect reviewed.return_trip.stops.map(it => it.index()).sorted() == [3, 6, 7]
  expect reviewed.errand(up(3))?.promised == [home_at(up(3), 0), home_at(up(3), 2)]
  expect reviewed.errand(up(3))?.bins(hamlet()) == 2
}

test "a promise on a curb that's owed anyway leaves the trip and its bins as they were" {
  reviewed = a_bad_day(promising([home_at(up(1), 1)]))
  expect reviewed.return_trip == a_bad_day(Notes {}).return_trip
  expect reviewed.errand(up(1))?.promised == [home_at(up(1), 1)]
  expect reviewed.errand(up(1))?.bins(hamlet()) == 4
}

test "a saved promise for a home that the town lacks adds no stop" {
  notes = promising([home_at(up(3), 4), home_at(up(6), 0), home_at(up(0), 0)])
  expect a_bad_day(notes).return_trip == a_bad_day(Notes {}).return_trip
}

// With so few, the steps often meet. These are collected, passed, unknown and not planned.
table Spot | curb: Curb {
  west     | up(3)
  south    | up(1)
  east     | down(4)
  north    | up(2)
}

type Door = Size where it <= 1

type Step =
  | log(Spot, Door)
  | delete(Spot, Door)
  | close(Spot, Door)
  | promise(Spot, Door)
  | reopen(Spot, Door)
  | take_back(Spot, Door)
  | mark(Spot, Outcome)
  | block(Spot)
  | pin(Spot)
  | switch

test "whatever she does, each promised bin is listed once, and her calls move no status or miss" (
  steps: List<Step>,
) {
  own = Spot.all.map(spot => Call { address: home_at(spot.curb, 0), name: "", words: "" })
  var notes = Notes {}

  // The model is just each call's state.
  var states = Map.of(own, call => (call.address, "open"))
  for step in steps {
    match step {
      :log(spot, door) => {
        notes.log_call(own, Call { address: home_at(spot.curb, door), name: "", words: "" })
        _ = states.get_or_insert(home_at(spot.curb, door), "open")
      }
      :delete(spot, door) => {
        at = home_at(spot.curb, door)
        notes.delete_call(at)
        if door == 1 and states.get(at) == "open" { _ = states.swap_remove(at) }
      }
      :close(spot, door) | :promise(spot, door) => {
        (at, is_promise) = (home_at(spot.curb, door), step is :promise(_, _))
        notes.decide_call(own, at, if is_promise { :promised } else { :closed("") })
        if states.get(at) == "open" {
          states[at] = if is_promise { "promised" } else { "closed" }
        }
      }
      :reopen(spot, door) | :take_back(spot, door) => {
        (at, is_promise) = (home_at(spot.curb, door), step is :take_back(_, _))
        notes.reopen_call(at, if is_promise { :promised } else { :closed("") })
        if states.get(at) == if is_promise { "promised" } else { "closed" } { states[at] = "open" }
      }
      :mark(spot, outcome) => notes.record_finding(Finding { curb: spot.curb, outcome, note: "" })
      :block(spot) => notes.close_block(Closure { block: spot.curb.block, reason: "" })
      :pin(spot) => notes.pin(Pin { from: 20, to: 70, block: spot.curb.block })
      :switch => notes.revisits_unknown = not notes.revisits_unknown
    }
  }

  reviewed = a_bad_day(notes)
  listed = reviewed.return_trip.stops + reviewed.return_trip.waiting
  promised = listed.flat_map(curb => reviewed.errand(curb)?.promised else [])
  for address in hamlet().all_addresses() {
    expect promised.count(it => it == address) == Int(states.get(address) == "promised")
    expect notes.all_calls(hamlet(), own).any(it => it.address == address) == states.has(address)
  }

  plain = a_bad_day(Notes { ..notes, calls: [], decisions: Map() })
  expect reviewed.verdicts == plain.verdicts
  for curb in plain.return_trip.stops + plain.return_trip.waiting {
    expect listed.has(curb) and reviewed.errand(curb)?.bins(hamlet()) == 4
  }
}

test "any notes at all, even with the depot closed, give a trip that comes home" (notes: Notes) {
  expect a_bad_day(notes).return_trip.path.last() == up(0)
}

// These are small, so that times tie, readings fall near the streets and notes name real blocks.
type Second = Int where 0 <= it <= 90
type Tens = Int where -12 <= it <= 28
type BlockNumber = Size where it <= 6

test "a review finishes on any jumble of readings, lifts, pins and closures" (
  end: Second,
  readings: List<(Second, Tens, Tens, u8)>,
  lift_times: List<Second>,
  pins: List<(Second, Second, BlockNumber)>,
  closed: List<BlockNumber>,
) {
  shift = Shift {
    start: 5,
    end,
    readings: readings.map(((time, x, y, speed)) => Reading {
      time,
      at: Point(F64(10 * x), F64(10 * y)),
      speed,
    }),
    lifts: lift_times.map(time => Time(time)),
  }

  notes = Notes {
    pins: pins.map(((from, to, block)) => Pin { from, to, block }),
    closures: closed.map(block => Closure { block, reason: "" }),
    revisits_unknown: true,
  }

  reviewed = review(Roads(hamlet()), hamlet().curbs(), shift, notes)
  collected = reviewed.verdicts.count(it => it.status == :collected)
  expect collected + reviewed.return_trip.approaches().size + reviewed.return_trip.waiting.size
    == 12
}
