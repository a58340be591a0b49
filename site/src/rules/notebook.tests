import ./notes { Closure }

const flooded = Notes { closures: [Closure { block: 9, reason: "Flooded" }] }

test "any notes that are saved read back, with nothing left unread" (days: List<(Int, Notes)>) {
  var notebook = Notebook()
  for (day, notes) in days { notebook.write(day, notes) }
  expect from_text(to_text(notebook)) == notebook
}

test "what the page saved before it had calls is still read, and saved again with none" {
  saved = `{"days":[[1,{"pins":[{"from":5,"to":9,"block":2}],"rulings":[{"curb":{"block":3,"is_forward":true},"finding":"collected","note":"Rang"}],"closures":[{"block":9,"reason":"A tree"}],"revisits_unknown":true}]]}`
  expect from_text(saved).unread is none
  expect to_text(from_text(saved))
    == saved.replace(`true}]]}`, `true,"calls":[],"decisions":[]}]]}`)
}

test "calls and decisions keep their saved form" {
  saved = `{"days":[[0,{"pins":[],"rulings":[],"closures":[],"revisits_unknown":false,"calls":[{"address":{"curb":{"block":3,"is_forward":true},"home":1},"name":"Ann","words":"Full"}],"decisions":[[{"curb":{"block":3,"is_forward":true},"home":1},"promised"],[{"curb":{"block":1,"is_forward":false},"home":0},{"closed":"Rang"}]]}]]}`
  expect from_text(saved).unread is none and to_text(from_text(saved)) == saved
}

test "a damaged day takes no other with it, wherever it comes" {
  var entries: List<Text> = ["[1,{json.encode(flooded)}]", "[2,{json.encode(Notes {})}]"]
  entries.insert(each(0..=2), each(`[0,{"pins":7}]`, `[0,{"reminders":[]}]`, `["x",{}]`, "7"))
  saved = "\{\"days\":[{entries.join(",")}]\}"
  var notebook = from_text(saved)
  expect notebook.unread == saved and notebook.days.keys() == [1, 2]

  notebook.discard(saved)
  expect from_text(to_text(notebook)) == notebook and notebook.days.get(1) == flooded
}
