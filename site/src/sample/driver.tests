import ../rules/notes { Notes }
import ../rules/review
import ../rules/verdicts { Status }
import ./wrenfield

// The statuses that aren't "collected", after a day with one mishap at 1 Market Street.
fn trouble_after(mishap: Mishap?, seed: Int) -> List<(Text, Status)> {
  roads = Roads(wrenfield.town())
  stops = wrenfield.route(roads).stops
  curb = wrenfield.curb_at(roads.town, 1, "Market Street")
  incidents: List<Incident> = if mishap is some(it) { [Incident { mishap: it, curb }] } else { [] }
  outing = drive(roads.town, stops, incidents, 25_200, seed)
  reviewed = review.review(roads, stops, outing.shift, Notes {})
  reviewed.verdicts
    .filter(it => it.status != :collected)
    .map(it => {
      ("{roads.town.street(it.curb)} {roads.town.compass(it.curb).name}", it.status)
    })
    .sorted_by(it => it.0[..])
}

test "on a day when nothing goes wrong, every curb is collected" {
  expect trouble_after(none, each(1..=5)) == []
}

test "a curb that's rushed, rattled over or abandoned is only passed" {
  mishap = each(Mishap.rushed, :rattled, :abandoned)
  expect trouble_after(mishap, 1) == [("Market Street south", :passed)]
}

test "both sides of a block that's left out are missed" {
  expect trouble_after(:skipped, 1)
    == [("Market Street north", :missed), ("Market Street south", :missed)]
}

test "an outage leaves a few curbs unknown, and blames nobody" {
  trouble = trouble_after(:outage, 1)
  expect trouble.has(("Market Street south", :unknown)) and trouble.size <= 4
  expect trouble.all(it => it.1 == :unknown)
}
