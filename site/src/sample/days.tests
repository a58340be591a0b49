import ../rules/notes { Notes }
import ../rules/review
import ../rules/roads { Roads }
import ../rules/stretches
import ../rules/verdicts { Status }

expect "{date_of(0)} {date_of(1)}" == "2027-01-04 2026-12-28"

fn truth(day: Day, curb: Curb) -> Status {
  if day.emptied.has(curb) { :collected } else if day.path.has(curb) { :passed } else { :missed }
}

// The simulation knows what really happened, so it can mark the review. This tries the days that
// the page offers, and many more.
test "once the doubtful stretches are corrected, every status but unknown is the truth" {
  set_time_limit(120s)
  roads = Roads(wrenfield.town())
  town = roads.town
  stops = wrenfield.route(roads).stops
  foundry = beside_the_foundry(town).block
  for number in 0..120 {
    day = make(town, stops, number)
    var notes = Notes {}
    first = review.review(roads, stops, day.shift, notes)
    for stretch in stretches.of(first.track, first.lifts) {
      if stretch.is_doubtful(town, []) and stretch.other_blocks(town).has(foundry) {
        notes.pin(stretch.pin_to(foundry))
      }
    }

    second = review.review(roads, stops, day.shift, notes)
    wrong = second.verdicts.filter(it => it.status != :unknown and it.status != truth(day, it.curb))
    expect (number, wrong) == (number, [])
    expect second.verdicts.count(it => it.status == :unknown) <= stops.size / 4

    // Even before any correction, nothing is called collected that wasn't.
    expect first.verdicts.all(it => it.status != :collected or day.emptied.has(it.curb))
  }
}

// The status of the curb outside an address on one of the simulated days, and its credited lifts.
fn judged_on(number: Int, house: Int, street: Str) -> (Status, Size) {
  roads = Roads(wrenfield.town())
  stops = wrenfield.route(roads).stops
  reviewed = review.review(roads, stops, make(roads.town, stops, number).shift, Notes {})
  verdict = reviewed.verdict(curb_at(roads.town, house, street)) else panic("it's planned")
  (verdict.status, verdict.evidence.lifts)
}

test "two strays in a row don't take a lift to another street" {
  expect judged_on(267, 19, "Quay Road") == (:collected, 4)
  expect judged_on(618, 29, "Quay Road") == (:collected, 4)
  expect judged_on(618, 12, "Kiln Road") == (:missed, 0)
  expect judged_on(1027, 1, "Hill Road") == (:collected, 4)
}

test "a stray at speed doesn't send the path round another block" {
  expect judged_on(51, 1, "Meadow Way") == (:missed, 0)
  expect judged_on(187, 12, "Chapel Street") == (:passed, 0)
}

test "a strong echo can still be moved back to Foundry Street" {
  roads = Roads(wrenfield.town())
  town = roads.town
  stops = wrenfield.route(roads).stops
  reviewed = review.review(roads, stops, make(town, stops, each(2213, 3030)).shift, Notes {})
  [echo] = stretches.of(reviewed.track, reviewed.lifts).filter(it => it.is_doubtful(town, []))
    else panic("one stretch is doubtful")
  expect echo.other_blocks(town).has(beside_the_foundry(town).block)
}

const mondays: [u8] = embed "mondays.txt"

// The statuses are initials, and they and the lifts are in the planned order. The return trip's
// curbs are given by their indexes.
fn summary(roads: Roads, stops: [Curb], number: DayNumber) -> Text {
  reviewed = review.review(roads, stops, make(roads.town, stops, number).shift, Notes {})
  """
    {date_of(number)}
    statuses {reviewed.verdicts.map(it => "{it.status.label.first_bytes(1)}").join("")}
    lifts {reviewed.verdicts.map(it => "{it.evidence.lifts}").join(" ")}
    stops {reviewed.return_trip.stops.map(it => "{it.index()}").join(" ")}
    path {reviewed.return_trip.path.map(it => "{it.index()}").join(" ")}
    """
}

test "the twelve Mondays keep their statuses, lift counts and return trips" {
  roads = Roads(wrenfield.town())
  stops = wrenfield.route(roads).stops
  expected = mondays.utf8_lossy().trim().split_text("\n\n").map(day => "{day}")
  expect expected.size == 12
  for number in 0..day_count { expect summary(roads, stops, number) == expected[number] }
}
