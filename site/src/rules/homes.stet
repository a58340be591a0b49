// Ties a curb's lifts to its homes, and answers each home about its own bin.
import ./lifts { Lift }
import ./shift { Time }
import ./town { Curb, Home, Town }
import ./verdicts { Status, Verdict }

// Totals that are this close differ only by rounding, and count as a tie.
const rounding_meters = 0.000001

// `as_curb` is the answer that the whole curb gets.
pub type Answer = check_first | lifted(Time) | in_gap | no_lift | as_curb(Status)

// The answer for each of a curb's homes. It's in doubt if a doubtful stretch may explain it.
pub fn answers(town: Town, verdict: Verdict, lifts: [Lift], is_in_doubt: Bool) -> List<Answer> {
  claim result.size == town.bins(verdict.curb)

  // No home is told "Lifted" without a credited lift on its curb that no other home was given.
  claim every time: Time {
    result.count(it => it == :lifted(time))
      <= lifts.count(it => it.place == :at(verdict.curb) and it.time == time)
  }

  // Unless a doubt or a finding comes first, a lift is left over only if every home has one.
  claim if not is_in_doubt and verdict.finding is none {
    result.count(it => it is :lifted(_))
      == min(result.size, lifts.count(it => it.place == :at(verdict.curb)))
  }

  // Nobody is told that there was no lift where the truck may have worked unseen.
  claim if verdict.evidence.is_in_gap and verdict.finding is none {
    every answer in result { answer is :check_first | :lifted(_) | :in_gap }
  }

  times = lift_times(town.side(verdict.curb).homes, lifts, verdict.curb)
  times.map(time => answer(verdict, time, is_in_doubt))
}

fn answer(verdict: Verdict, lifted_at: Time?, is_in_doubt: Bool) -> Answer {
  if is_in_doubt { return :check_first }
  if verdict.finding is not none { return :as_curb(verdict.status) }
  if lifted_at is some(time) { return :lifted(time) }
  if verdict.evidence.is_in_gap { return :in_gap }
  if verdict.evidence.lifts > 0 { :no_lift } else { :as_curb(verdict.status) }
}

// For each of a curb's homes, the time of the lift that's tied to it. The lifts keep their order
// along the curb, and go to the homes that make the total distance least.
fn lift_times(homes: [Home], lifts: [Lift], curb: Curb) -> List<Time?> {
  claim result.size == homes.size

  // No lift is made up, taken from another curb or given twice.
  claim every time: Time {
    result.count(it => it == time) <= lifts.count(it => it.place == :at(curb) and it.time == time)
  }

  // A lift is left over only if every home has one.
  claim result.count(it => it is not none)
    == min(homes.size, lifts.count(it => it.place == :at(curb)))

  credited = lifts.filter(it => it.place == :at(curb)).sorted_by(it => it.time)
  kept = credited[..min(credited.size, homes.size)].sorted_by(it => matched_place(it))
  prove every time: Time {
    kept.count(it => it.time == time)
      <= lifts.count(it => it.place == :at(curb) and it.time == time)
  } by {
    prove credited.count(it => it.time == time)
      == lifts.count(it => it.place == :at(curb) and it.time == time)
  }

  places = kept.map(it => matched_place(it))
  least = least_totals(homes, places)
  var times = List<Time?>(), next = 0
  for at, home in homes {
    invariant times.size == at and 0 <= kept.size - next <= homes.size - at
    invariant next >= 0 and times.count(it => it is not none) == next
    invariant every time: Time {
      times.count(it => it == time) == kept[..next].count(it => it.time == time)
    }

    has_homes_to_spare = homes.size - at > kept.size - next
    is_passed_over = next == kept.size
      or (has_homes_to_spare
        and least[next][at + 1] + rounding_meters
          < (places[next] - home.along).abs() + least[next + 1][at + 1])
    if is_passed_over {
      times.push(none)
    } else {
      times.push(kept[next].time)
      next += 1
    }
  }

  times
}

fn matched_place(lift: Lift) -> F64 { lift.fix?.along else panic("a credited lift has a fix") }

// Row i, column j has the least total distance for the places from i on, among the homes from j on.
// It's infinite where there are too few homes left.
fn least_totals(homes: [Home], places: [F64]) -> List<List<F64>> {
  var least = List.filled(places.size, List.filled(homes.size + 1, F64.infinity()))
  least.push(List.filled(homes.size + 1, 0.0))
  for i, place in reverse places {
    for j, home in reverse homes {
      least[i][j] = min(least[i][j + 1], (place - home.along).abs() + least[i + 1][j + 1])
    }
  }

  least
}
