// All that the supervisor adds to a day's record. The record itself is never changed.
import json { Json }
import ./calls { Call, Decision }
import ./matching { Pin }
import ./town { Address, Curb, Town }
import ./verdicts { Evidence, Finding, Verdict, followed }

// A block that the return trip can't use.
pub data Closure { block: Size, reason: Text }
pub Closure is Json

// Each method claims to change just one of these, so that a correction can't lose a promise, and a
// call can't touch what the curbs are judged by. Only `close_call_as_emptied` changes two.
pub data Notes {
  pins: List<Pin> = [],
  findings: List<Finding> = [],
  closures: List<Closure> = [],
  revisits_unknown: Bool = false,
  calls: List<Call> = [],
  decisions: Map<Address, Decision> = Map(),
}

// Saved notes keep the field names that they were first written with.
pub Notes is Json { findings as "rulings" }

// A new pin replaces any that it overlaps.
pub fn Notes.pin(edit self, pin: Pin) {
  claim identical(self, Notes { ..old self, pins: @pins })
  claim @pins.last() == pin
  claim every other: Pin {
    if other != pin {
      @pins.has(other)
        == ((old @pins).has(other) and not (other.from <= pin.to and pin.from <= other.to))
    }
  }

  @pins.retain(other => other.to < pin.from or pin.to < other.from)
  @pins.push(pin)
}

pub fn Notes.unpin(edit self, pin: Pin) {
  claim identical(self, Notes { ..old self, pins: @pins })
  claim every other: Pin {
    @pins.has(other) == (other != pin and (old @pins).has(other))
  }

  @pins.retain(other => other != pin)
}

pub fn Notes.record_finding(edit self, take finding: Finding) {
  claim identical(self, Notes { ..old self, findings: @findings })
  claim every it: Finding {
    @findings.has(it)
      == if it.curb == finding.curb { it == finding } else { (old @findings).has(it) }
  }

  // Saved notes could have several findings on one curb, so the others' order matters too.
  claim every curb: Curb {
    every evidence: Evidence {
      if curb != finding.curb {
        followed(@findings, curb, evidence) == followed(old @findings, curb, evidence)
      }
    }
  }

  claim every curb: Curb { curb == finding.curb or @finding(curb) == old @finding(curb) }

  @withdraw_finding(finding.curb)
  @findings.push(finding)
}

pub fn Notes.withdraw_finding(edit self, curb: Curb) {
  claim identical(self, Notes { ..old self, findings: @findings })
  claim every it: Finding {
    @findings.has(it) == (it.curb != curb and (old @findings).has(it))
  }

  @findings.retain(finding => finding.curb != curb)
}

pub fn Notes.close_block(edit self, take closure: Closure) {
  claim identical(self, Notes { ..old self, closures: @closures })
  claim every it: Closure {
    @closures.has(it)
      == if it.block == closure.block { it == closure } else { (old @closures).has(it) }
  }

  @reopen_block(closure.block)
  @closures.push(closure)
}

pub fn Notes.reopen_block(edit self, block: Size) {
  claim identical(self, Notes { ..old self, closures: @closures })
  claim every it: Closure {
    @closures.has(it) == (it.block != block and (old @closures).has(it))
  }

  @closures.retain(closure => closure.block != block)
}

pub fn Notes.finding(self, curb: Curb) -> Finding? {
  claim if result is some(found) {
    @findings.has(found) and found.curb == curb
  } else {
    @findings.all(it => it.curb != curb)
  }

  @findings.last_where(it => it.curb == curb)
}

pub fn Notes.closure(self, block: Size) -> Closure? {
  @closures.last_where(it => it.block == block)
}

// The day's own calls, and then those that she has logged. Saved notes could name a home twice, or
// one that the town doesn't have.
pub fn Notes.all_calls(self, town: Town, own: [Call]) -> List<Call> {
  claim every address: Address {
    is_wanted = town.has_home(address) and @has_call(own, address)
    result.count(it => it.address == address) == if is_wanted { 1 } else { 0 }
  }

  var all = List<Call>()
  for call in own + @calls {
    if town.has_home(call.address) and not all.any(it => it.address == call.address) {
      all.push(call)
    }
  }

  all
}

fn Notes.has_call(self, own: [Call], address: Address) -> Bool {
  own.any(it => it.address == address) or @calls.any(it => it.address == address)
}

// A home has one call a day, so a second changes nothing.
pub fn Notes.log_call(edit self, own: [Call], take call: Call) {
  claim identical(self, Notes { ..old self, calls: @calls })
  claim if old @has_call(own, call.address) {
    identical(self, old self)
  } else {
    @calls == old @calls + [call]
  }

  if not @has_call(own, call.address) { @calls.push(call) }
}

// Only an open call can be deleted, so no decision is left without its call.
pub fn Notes.delete_call(edit self, address: Address) {
  claim identical(self, Notes { ..old self, calls: @calls })
  claim every it: Call {
    @calls.has(it) == ((old @calls).has(it) and (it.address != address or @decisions.has(address)))
  }

  if not @decisions.has(address) { @calls.retain(call => call.address != address) }
}

// Closes an open call, or promises its bin. A tab that's out of date may offer a call that's no
// longer open.
pub fn Notes.decide_call(edit self, own: [Call], address: Address, take decision: Decision) {
  claim identical(self, Notes { ..old self, decisions: @decisions })
  claim if old @has_call(own, address) and not (old @decisions).has(address) {
    @decisions.get(address) == decision
  } else {
    identical(self, old self)
  }

  claim every other: Address {
    other == address or @decisions.get(other) == (old @decisions).get(other)
  }

  if @has_call(own, address) and not @decisions.has(address) { @decisions[address] = decision }
}

// A resident has rung back to say that their bin was emptied after all. That closes their call, and
// marks their curb as collected only if it's unknown, since one home's word can't outweigh the
// record or her own finding. `verdict` is that curb's, as these notes give it.
pub fn Notes.close_call_as_emptied(
  edit self,
  town: Town,
  own: [Call],
  address: Address,
  verdict: Verdict,
) {
  require verdict.curb == address.curb

  spec was_open = old @has_call(own, address) and not (old @decisions).has(address)
  claim identical(self, Notes { ..old self, decisions: @decisions, findings: @findings })
  claim if was_open {
    @decisions.get(address) == :closed("Emptied after all")
  } else {
    identical(self, old self)
  }

  claim every other: Address {
    other == address or @decisions.get(other) == (old @decisions).get(other)
  }

  claim if was_open and verdict.status == :unknown {
    @finding(address.curb) is some(made)
      and made.outcome == :collected
      and made.note == "{town.name(address)} rang back"
  } else {
    identical(@findings, old @findings)
  }

  claim every it: Finding {
    it.curb == address.curb or @findings.has(it) == (old @findings).has(it)
  }

  claim every curb: Curb { curb == address.curb or @finding(curb) == old @finding(curb) }

  if not @has_call(own, address) or @decisions.has(address) { return }
  @decide_call(own, address, :closed("Emptied after all"))
  if verdict.status == :unknown {
    note = "{town.name(address)} rang back"
    @record_finding(Finding { curb: address.curb, outcome: :collected, note })
  }
}

// Takes back a closing or a promise. `decision` is the one that she was shown. Another tab may have
// made a different one since.
pub fn Notes.reopen_call(edit self, address: Address, decision: Decision) {
  claim identical(self, Notes { ..old self, decisions: @decisions })
  claim every other: Address {
    was = (old @decisions).get(other)
    @decisions.get(other) == if other == address and was == decision { none } else { was }
  }

  @decisions.retain((other, made) => other != address or made != decision)
}
