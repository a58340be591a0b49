// All that the supervisor adds to a day's record. The record itself is never changed.
import json { Json }
import ./calls { Call }
import ./matching { Pin }
import ./town { Address, Curb, Town }
import ./verdicts { Ruling }

// A block that the return trip can't use.
pub data Closure { block: Size, reason: Text }
pub Closure is Json

pub data Notes {
  pins: List<Pin> = [],
  rulings: List<Ruling> = [],
  closures: List<Closure> = [],
  revisits_unknown: Bool = false,
  calls: List<Call> = [],
}

pub Notes is Json

// A new pin replaces any that it overlaps.
pub fn Notes.pin(edit self, pin: Pin) {
  claim @pins.last() == pin
  claim every other: Pin {
    if other != pin {
      @pins.has(other)
        == ((old @pins).has(other) and not (other.from <= pin.to and pin.from <= other.to))
    }
  }

  @pins.retain(other => other.to < pin.from or pin.to < other.from)
  @pins.push(pin)
}

pub fn Notes.unpin(edit self, pin: Pin) {
  claim every other: Pin {
    @pins.has(other) == (other != pin and (old @pins).has(other))
  }

  @pins.retain(other => other != pin)
}

pub fn Notes.rule(edit self, take ruling: Ruling) {
  claim every it: Ruling {
    @rulings.has(it) == if it.curb == ruling.curb { it == ruling } else { (old @rulings).has(it) }
  }

  @withdraw(ruling.curb)
  @rulings.push(ruling)
}

pub fn Notes.withdraw(edit self, curb: Curb) {
  claim every it: Ruling {
    @rulings.has(it) == (it.curb != curb and (old @rulings).has(it))
  }

  @rulings.retain(ruling => ruling.curb != curb)
}

pub fn Notes.close(edit self, take closure: Closure) {
  claim every it: Closure {
    @closures.has(it)
      == if it.block == closure.block { it == closure } else { (old @closures).has(it) }
  }

  @reopen(closure.block)
  @closures.push(closure)
}

pub fn Notes.reopen(edit self, block: Size) {
  claim every it: Closure {
    @closures.has(it) == (it.block != block and (old @closures).has(it))
  }

  @closures.retain(closure => closure.block != block)
}

pub fn Notes.ruling(self, curb: Curb) -> Ruling? {
  claim if result is some(found) {
    @rulings.has(found) and found.curb == curb
  } else {
    @rulings.all(it => it.curb != curb)
  }

  @rulings.last_where(it => it.curb == curb)
}

pub fn Notes.closure(self, block: Size) -> Closure? {
  @closures.last_where(it => it.block == block)
}

// The day's own calls, and then those that she has logged. Saved notes could name a home twice, or
// one that the town doesn't have.
pub fn Notes.all_calls(self, town: Town, own: [Call]) -> List<Call> {
  claim every address: Address {
    is_wanted = town.has_home(address) and @has_call(own, address)
    result.count(it => it.address == address) == if is_wanted { 1 } else { 0 }
  }

  var all = List<Call>()
  for call in own + @calls {
    if town.has_home(call.address) and not all.any(it => it.address == call.address) {
      all.push(call)
    }
  }

  all
}

fn Notes.has_call(self, own: [Call], address: Address) -> Bool {
  own.any(it => it.address == address) or @calls.any(it => it.address == address)
}

// A home has one call a day, so a second changes nothing.
pub fn Notes.log_call(edit self, own: [Call], take call: Call) {
  claim if old @has_call(own, call.address) {
    identical(self, old self)
  } else {
    @calls == old @calls + [call]
  }

  if not @has_call(own, call.address) { @calls.push(call) }
}
