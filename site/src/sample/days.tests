import ../rules/notes { Notes }
import ../rules/review
import ../rules/roads { Roads }
import ../rules/stretches

expect "{date_of(0)} {date_of(1)}" == "2027-01-04 2026-12-28"

// The simulation knows what really happened, so it can mark the review. This tries the days that
// the page offers, and many more.
test "once the doubtful stretches are corrected, every status but unknown is the truth" {
  set_time_limit(120s)
  roads = Roads(wrenfield.town())
  town = roads.town
  stops = wrenfield.route(roads).stops
  foundry = beside_the_foundry(town).block
  for number in 0..120 {
    day = make(town, stops, number)
    var notes = Notes {}
    first = review.review(roads, stops, day.shift, notes)
    for stretch in stretches.of(first.track, first.lifts) {
      if stretch.is_doubtful(town) and stretch.other_blocks(town).has(foundry) {
        notes.pin(stretch.pin_to(foundry))
      }
    }

    second = review.review(roads, stops, day.shift, notes)
    wrong = second.verdicts.filter(it => {
      it.status != :unknown and (it.status == :collected) != day.emptied.has(it.curb)
    })

    expect (number, wrong) == (number, [])
    expect second.verdicts.count(it => it.status == :unknown) <= stops.size / 4

    // Even before any correction, nothing is called collected that wasn't.
    expect first.verdicts.all(it => it.status != :collected or day.emptied.has(it.curb))
  }
}
