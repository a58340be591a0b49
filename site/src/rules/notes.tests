import ./hamlet { down, hamlet }

fn call_from(home: Size, name: Str = "", block: Size = 1) -> Call {
  Call { address: Address { curb: down(block), home }, name, words: "" }
}

test "logged calls come after the day's own, and a home's second call is dropped" {
  own = [call_from(2)]
  var notes = Notes {}
  for call in [call_from(3, name: "Ann"), call_from(2, name: "Bo"), call_from(0), call_from(3)] {
    notes.log_call(own, call)
  }

  expect notes.calls == [call_from(3, name: "Ann"), call_from(0)]
  expect notes.all_calls(hamlet(), own) == [call_from(2), call_from(3, name: "Ann"), call_from(0)]
}

test "a saved call isn't listed if it's a home's second, or the town lacks its home" {
  calls: List<Call> = [
    call_from(4),
    call_from(0, block: 6),
    call_from(1),
    call_from(1, name: "Ann"),
    call_from(2),
  ]
  expect Notes { calls }.all_calls(hamlet(), [call_from(2)]) == [call_from(2), call_from(1)]
}

test "a decided call can't be deleted or decided again until that decision is taken back" {
  (first, second) = each((Decision.promised, Decision.closed("Rang")), (:closed("Rang"), :promised))
  call = call_from(1)
  var notes = Notes { calls: [call] }
  notes.decide_call([], call.address, first)
  decided = copy notes
  notes.delete_call(call.address)
  notes.decide_call([], call.address, second)
  notes.reopen_call(call.address, second)
  expect notes == decided and notes.decisions.get(call.address) == first

  notes.reopen_call(call.address, first)
  notes.delete_call(call.address)
  notes.decide_call([], call.address, second)
  expect notes == Notes {}
}
