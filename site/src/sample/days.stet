// The made-up Mondays that there are to review. Each comes from its number, so it's always the
// same.
import random { Rng }
import time
import ../rules/calls { Call }
import ../rules/shift { Shift }
import ../rules/town { Address, Curb, Town }
import ./driver { Incident, Mishap }
import ./wrenfield { curb_at }

pub const day_count = 12

// How many weeks before the latest Monday a day is.
pub type DayNumber = Int where 0 <= it < day_count

const seven_in_the_morning = 7 * 60 * 60

// A block that the driver says the truck couldn't get into.
pub data Obstacle { block: Size, reason: Text }

// `path` and `emptied` are what really happened. The page never looks at them, but the tests do.
pub data Day {
  shift: Shift,
  calls: List<Call>,
  obstacles: List<Obstacle>,
  path: List<Curb>,
  emptied: List<Curb>,
}

const names: List<Text> = [
  "Mrs. Okafor", "Mr. Lindqvist", "Dr. Rahman", "Ms. Delgado", "Mr. Whitlock", "Mrs. Tanaka",
  "Ms. Brennan", "Mr. Adeyemi", "Mrs. Kowalski",
]

const complaints: List<Text> = [
  "My bin was out at six, and it’s still full.",
  "I was home all morning. Nobody came.",
  "We’ve been forgotten again.",
  "The foxes have been at it now. Where was the truck?",
  "I pay my taxes, and I’d like my bin emptied.",
  "No sign of the truck today.",
  "It never came, and we have twins in diapers.",
]

const obstructions: List<Text> = [
  "A moving van was parked across it",
  "A water main had burst",
  "A tree was down",
  "It was dug up for roadworks",
]

pub fn date_of(number: DayNumber) -> time.Date {
  time.Date.of(2027, 1, 4)?.plus_days(-7 * number) else panic("these are all real dates")
}

pub fn make(town: Town, stops: [Curb], number: Int) -> Day {
  var rng = random.new(number)
  incidents = if number == 0 { showcase(town) } else { random_incidents(town, stops, edit rng) }
  outing = driver.drive(town, stops, incidents, seven_in_the_morning, number)
  obstacles = incidents
    .filter(it => it.mishap == :blocked)
    .map(it => Obstacle { block: it.curb.block, reason: obstructions[number % obstructions.size] })

  // Most trouble brings a call, and so does one bin that was simply put out late.
  var callers = incidents.filter(it => it.mishap is not :rattled | :abandoned).map(it => it.curb)
  if rng.choice(outing.emptied.filter(curb => not callers.has(curb))) is some(late) {
    callers.push(late)
  }

  Day {
    shift: outing.shift,
    calls: calls_from(town, callers, number),
    obstacles,
    path: outing.path,
    emptied: outing.emptied,
  }
}

// The latest Monday has one of everything.
fn showcase(town: Town) -> List<Incident> {
  [
    Incident { mishap: :rushed, curb: curb_at(town, 11, "Hill Road") },
    Incident { mishap: :echo, curb: beside_the_foundry(town) },
    Incident { mishap: :outage, curb: curb_at(town, 28, "Willow Drive") },
    Incident { mishap: :blocked, curb: curb_at(town, 1, "Medlar Close") },
    Incident { mishap: :skipped, curb: curb_at(town, 1, "Market Street") },
    Incident { mishap: :rattled, curb: curb_at(town, 8, "Orchard Avenue") },
    Incident { mishap: :abandoned, curb: curb_at(town, 11, "Kiln Road") },
  ]
}

// The foundry's walls can make a truck on this curb seem to be in the lane behind it.
fn beside_the_foundry(town: Town) -> Curb { curb_at(town, 11, "Foundry Street") }

// No two incidents are on the same block.
fn random_incidents(town: Town, stops: [Curb], edit rng: Rng) -> List<Incident> {
  var incidents = List<Incident>()
  if rng.chance(0.5) {
    incidents.push(Incident { mishap: :echo, curb: beside_the_foundry(town) })
  }

  mishaps = [Mishap.rushed, :rushed, :outage, :outage, :blocked, :skipped, :rattled, :abandoned]
  for mishap in mishaps {
    curb = rng.choice(stops) else continue

    // Trouble at the depot's gate could shut the truck in, which would make a dull day.
    is_at_gate = town.leads_to(town.depot, curb) or town.leads_to(town.depot, curb.opposite())
    is_taken = incidents.any(it => it.curb.block == curb.block)
    if rng.chance(0.6) and not is_taken and not is_at_gate {
      incidents.push(Incident { mishap, curb })
    }
  }

  incidents
}

fn calls_from(town: Town, curbs: [Curb], number: Int) -> List<Call> {
  List.filled_by(curbs.size, i => Call {
    address: Address { curb: curbs[i], home: (number + i + 1) % town.bins(curbs[i]) },
    name: names[(number + i) % names.size],
    words: complaints[(2 * number + i) % complaints.size],
  })
}
