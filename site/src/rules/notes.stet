// All that the supervisor adds to a day's record. The record itself is never changed.
import json { Json }
import ./matching { Pin }
import ./town { Curb }
import ./verdicts { Ruling }

// A block that the return trip can't use.
pub data Closure { block: Size, reason: Text }
pub Closure is Json

pub data Notes {
  pins: List<Pin> = [],
  rulings: List<Ruling> = [],
  closures: List<Closure> = [],
  revisits_unknown: Bool = false,
}

pub Notes is Json

// A new pin replaces any that it overlaps.
pub fn Notes.pin(edit self, pin: Pin) {
  @pins.retain(other => other.to < pin.from or pin.to < other.from)
  @pins.push(pin)
}

pub fn Notes.unpin(edit self, pin: Pin) { @pins.retain(other => other != pin) }

pub fn Notes.rule(edit self, take ruling: Ruling) {
  @withdraw(ruling.curb)
  @rulings.push(ruling)
}

pub fn Notes.withdraw(edit self, curb: Curb) { @rulings.retain(ruling => ruling.curb != curb) }

pub fn Notes.close(edit self, take closure: Closure) {
  @reopen(closure.block)
  @closures.push(closure)
}

pub fn Notes.reopen(edit self, block: Size) { @closures.retain(closure => closure.block != block) }

pub fn Notes.ruling(self, curb: Curb) -> Ruling? { @rulings.last_where(it => it.curb == curb) }

pub fn Notes.closure(self, block: Size) -> Closure? {
  @closures.last_where(it => it.block == block)
}
