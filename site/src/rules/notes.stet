// All that the supervisor adds to a day's record. The record itself is never changed.
import json { Json }
import ./matching { Pin }
import ./town { Curb }
import ./verdicts { Ruling }

// A block that the return trip can't use.
pub data Closure { block: Size, reason: Text }
pub Closure is Json

pub data Notes {
  pins: List<Pin> = [],
  rulings: List<Ruling> = [],
  closures: List<Closure> = [],
  revisits_unknown: Bool = false,
}

pub Notes is Json

// A new pin replaces any that it overlaps.
pub fn Notes.pin(edit self, pin: Pin) {
  claim @pins.last() == pin
  claim every other: Pin {
    if other != pin {
      @pins.has(other)
        == ((old @pins).has(other) and not (other.from <= pin.to and pin.from <= other.to))
    }
  }

  @pins.retain(other => other.to < pin.from or pin.to < other.from)
  @pins.push(pin)
}

pub fn Notes.unpin(edit self, pin: Pin) {
  claim every other: Pin {
    @pins.has(other) == (other != pin and (old @pins).has(other))
  }

  @pins.retain(other => other != pin)
}

pub fn Notes.rule(edit self, take ruling: Ruling) {
  claim every it: Ruling {
    @rulings.has(it) == if it.curb == ruling.curb { it == ruling } else { (old @rulings).has(it) }
  }

  @withdraw(ruling.curb)
  @rulings.push(ruling)
}

pub fn Notes.withdraw(edit self, curb: Curb) {
  claim every it: Ruling {
    @rulings.has(it) == (it.curb != curb and (old @rulings).has(it))
  }

  @rulings.retain(ruling => ruling.curb != curb)
}

pub fn Notes.close(edit self, take closure: Closure) {
  claim every it: Closure {
    @closures.has(it)
      == if it.block == closure.block { it == closure } else { (old @closures).has(it) }
  }

  @reopen(closure.block)
  @closures.push(closure)
}

pub fn Notes.reopen(edit self, block: Size) {
  claim every it: Closure {
    @closures.has(it) == (it.block != block and (old @closures).has(it))
  }

  @closures.retain(closure => closure.block != block)
}

pub fn Notes.ruling(self, curb: Curb) -> Ruling? {
  claim if result is some(found) {
    @rulings.has(found) and found.curb == curb
  } else {
    @rulings.all(it => it.curb != curb)
  }

  @rulings.last_where(it => it.curb == curb)
}

pub fn Notes.closure(self, block: Size) -> Closure? {
  @closures.last_where(it => it.block == block)
}
