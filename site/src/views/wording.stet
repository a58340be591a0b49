// How the page names days, times and places.
import locale
import ../rules/shift { Time }
import ../rules/town { Block, Compass, Curb, Home, Town }
import ../sample/days { Call, DayNumber }

pub fn day(number: DayNumber) -> Text { "Monday, {locale.date(days.date_of(number))}" }

pub fn clock(time: Time) -> Text { "{time / 3600}:{(time / 60 % 60).zero_pad(2)}" }

pub fn bins(count: Int) -> Text { count.with_noun("bin", "bins") }

// A curb is known by its house numbers, as in "1–9 Hill Road".
pub fn curb(town: Town, which: Curb) -> Text {
  numbered(town.side(which).homes, town.street(which))
    else "{town.street(which)}, {side(town, which)}"
}

// A block is known by the numbers on both its sides.
pub fn block(which: Block) -> Text {
  numbered(which.forward.homes + which.backward.homes, which.street)
    else "{which.street} (no homes)"
}

fn numbered(homes: [Home], street: Str) -> Text? {
  numbers = homes.map(home => home.number)
  "{try numbers.min()}–{try numbers.max()} {street}"
}

pub fn side(town: Town, which: Curb) -> Text { "{town.compass(which).name} side" }

table heading_of(side: Compass) -> Str {
  :south => "east"
  :west  => "south"
  :north => "west"
  :east  => "north"
}

// The way that a truck is going when it has this curb on its right.
pub fn heading(town: Town, which: Curb) -> Text { heading_of(town.compass(which)) }

pub fn address(town: Town, call: Call) -> Text {
  "{town.side(call.curb).homes[call.home].number} {town.street(call.curb)}"
}

// How to get to a stop, and what to do there.
pub fn directions(town: Town, approach: [Curb], stop: Curb) -> Text {
  var streets = List<Text>()
  for step in approach {
    if streets.last() != town.street(step) { streets.push(town.street(step)) }
  }

  work = "Head {heading(town, stop)}, with {bins(town.bins(stop))} on the right."
  if streets.is_empty() { work } else { "Via {streets.join(", ")}. {work}" }
}
