// How the page names days, times and places, gives directions, and refuses a change.
import locale
import ../rules/shift { Time }
import ../rules/town { Address, Block, Compass, Curb, Home, Town }
import ../rules/trip { Trip }
import ../sample/days { DayNumber }

pub const refused_for_unread_notes =
  "Nothing was changed, since there are saved notes that can’t be read."

pub const refused_for_other_tab = "Nothing was changed, since another tab has changed that call."

pub fn day(number: DayNumber) -> Text { "Monday, {locale.date(days.date_of(number))}" }

pub fn clock(time: Time) -> Text { "{time / 3600}:{(time / 60 % 60).zero_pad(2)}" }

pub fn bins(count: Int) -> Text { count.with_noun("bin", "bins") }

// A curb is known by its house numbers, as in "1–9 Hill Road".
pub fn curb(town: Town, which: Curb) -> Text {
  numbered(town.side(which).homes, town.street(which))
    else "{town.street(which)}, {side(town, which)}"
}

// A block is known by the numbers on both its sides.
pub fn block(which: Block) -> Text {
  numbered(which.forward.homes + which.backward.homes, which.street)
    else "{which.street} (no homes)"
}

fn numbered(homes: [Home], street: Str) -> Text? {
  numbers = homes.map(home => home.number)
  "{try numbers.min()}–{try numbers.max()} {street}"
}

pub fn side(town: Town, which: Curb) -> Text { "{town.compass(which).name} side" }

table heading_of(side: Compass) -> Str {
  :south => "east"
  :west  => "south"
  :north => "west"
  :east  => "north"
}

// The way that a truck is going when it has this curb on its right.
pub fn heading(town: Town, which: Curb) -> Text { heading_of(town.compass(which)) }

pub fn addresses(town: Town, which: [Address]) -> Text { which.map(it => town.name(it)).join(", ") }

// How to get to each of a trip's stops, and what to do there. `counts` has each stop's bins.
pub fn directions(town: Town, trip: Trip, counts: [Size]) -> List<Text> {
  var all = List<Text>(), from = town.depot
  for i, approach in trip.approaches() {
    stop = trip.stops[i]
    var sentences = way(town, from, approach)
    last = approach.last() else from
    if stop == last.opposite() { sentences.push(turn_round(town, last)) }
    sentences.push("Head {heading(town, stop)}, with {bins(counts[i])} on the right.")
    all.push(sentences.join(" "))
    from = stop
  }

  all
}

pub fn way_home(town: Town, trip: Trip) -> Text {
  way(town, trip.stops.last() else town.depot, trip.way_home()).join(" ")
}

// Sentences that take a truck from the end of one curb along some others.
fn way(town: Town, from: Curb, steps: [Curb]) -> List<Text> {
  var sentences = List<Text>(), streets = List<Text>(), last = from
  for step in steps {
    if step == last.opposite() {
      if not streets.is_empty() { sentences.push(via(replace(edit streets, []))) }
      sentences.push(turn_round(town, last))
    }

    if streets.last() != town.street(step) { streets.push(town.street(step)) }
    last = step
  }

  if not streets.is_empty() { sentences.push(via(streets)) }
  sentences
}

fn via(streets: [Text]) -> Text { "Via {streets.join(", ")}." }

// The place is named by the other streets that meet at the end of this curb.
fn turn_round(town: Town, after: Curb) -> Text {
  var others = List<Text>()
  for next in town.curbs().filter(it => town.leads_to(after, it)) {
    street = town.street(next)
    if street != town.street(after) and not others.has(street) { others.push(street) }
  }

  if others.is_empty() {
    "Turn round at the end of {town.street(after)}."
  } else {
    "Turn round at the junction with {others.join(" and ")}."
  }
}
