// Checks the wording of directions, by comparing what a driver would make of them with the path.
import ../rules/town { Curb, Town }

// A path as a driver would tell it: its streets in order, with "turn" wherever it turns round.
pub fn streets_and_turns(town: Town, path: [Curb]) -> List<Text> {
  var told = List<Text>()
  for i in 1..path.size {
    if path[i].block == path[i - 1].block { told.push("turn") }
    told.push(town.street(path[i]))
  }

  without_repeats(told)
}

// The same, as it's understood by a driver who reads the directions to each stop, and then home.
pub fn understood(town: Town, stops: [Curb], directions: [Text]) -> List<Text> {
  var told = List<Text>()
  for i, words in directions {
    for sentence in words.split('.').map(it => "{it.trim()}") {
      if sentence.strip_prefix("Via ") is some(streets) {
        for street in streets.split_text(", ") { told.push(street) }
      }

      if sentence.starts_with("Turn round") { told.push("turn") }
      if sentence.starts_with("Head ") { told.push(town.street(stops[i])) }
    }
  }

  without_repeats(told)
}

fn without_repeats(words: [Text]) -> List<Text> {
  var kept = List<Text>()
  for word in words {
    if kept.last() != word { kept.push(word) }
  }

  kept
}
