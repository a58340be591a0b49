// Ties a curb's lifts to its homes.
import ./lifts { Lift }
import ./shift { Time }
import ./town { Curb, Home }

// Totals that are this close differ only by rounding, and count as a tie.
const rounding_meters = 0.000001

// For each of a curb's homes, the time of the lift that's tied to it. The lifts keep their order
// along the curb, and go to the homes that make the total distance least.
fn lift_times(homes: [Home], lifts: [Lift], curb: Curb) -> List<Time?> {
  claim result.size == homes.size

  // No lift is made up, taken from another curb or given twice.
  claim every time: Time {
    result.count(it => it == time) <= lifts.count(it => it.place == :at(curb) and it.time == time)
  }

  // A lift is left over only if every home has one.
  claim result.count(it => it is not none)
    == min(homes.size, lifts.count(it => it.place == :at(curb)))

  credited = lifts.filter(it => it.place == :at(curb)).sorted_by(it => it.time)
  kept = credited[..min(credited.size, homes.size)].sorted_by(it => matched_place(it))
  places = kept.map(it => matched_place(it))
  least = least_totals(homes, places)
  var times = List<Time?>(), next = 0
  for at, home in homes {
    has_homes_to_spare = homes.size - at > kept.size - next
    is_passed_over = next == kept.size
      or (has_homes_to_spare
        and least[next][at + 1] + rounding_meters
          < (places[next] - home.along).abs() + least[next + 1][at + 1])
    if is_passed_over {
      times.push(none)
    } else {
      times.push(kept[next].time)
      next += 1
    }
  }

  times
}

fn matched_place(lift: Lift) -> F64 { lift.fix?.along else panic("a credited lift has a fix") }

// Row i, column j has the least total distance for the places from i on, among the homes from j on.
// It's infinite where there are too few homes left.
fn least_totals(homes: [Home], places: [F64]) -> List<List<F64>> {
  var least = List.filled(places.size, List.filled(homes.size + 1, F64.infinity()))
  least.push(List.filled(homes.size + 1, 0.0))
  for i, place in reverse places {
    for j, home in reverse homes {
      least[i][j] = min(least[i][j + 1], (place - home.along).abs() + least[i + 1][j + 1])
    }
  }

  least
}
