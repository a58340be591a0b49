// What the truck has to go back for: whole curbs that are owed, and single bins that were promised.
import ./notes { Notes }
import ./town { Address, Curb, Town }
import ./verdicts { Verdict }

// The work at one curb on the return list. `promised` is in driving order.
pub data Errand { curb: Curb, is_owed: Bool, promised: List<Address> }

// A curb that isn't owed is visited for its promised bins alone.
pub fn Errand.bins(self, town: Town) -> Size {
  if @is_owed { town.bins(@curb) } else { @promised.size }
}

pub spec fn is_promised(town: Town, notes: Notes, address: Address) -> Bool {
  town.has_home(address) and notes.decisions.get(address) == :promised
}

pub spec fn has_promise(town: Town, notes: Notes, curb: Curb) -> Bool {
  any address: Address { address.curb == curb and is_promised(town, notes, address) }
}

// Whether an errand gives its curb's promised addresses, each once, in driving order, and no
// others.
pub spec fn Errand.has_its_promises(self, town: Town, notes: Notes) -> Bool {
  (every address: Address {
    @promised.count(it => it == address)
      == if address.curb == @curb and is_promised(town, notes, address) { 1 } else { 0 }
  }) and every i in 1..@promised.size { @promised[i - 1].home < @promised[i].home }
}

fn is_owed(verdict: Verdict, notes: Notes) -> Bool {
  verdict.status.needs_service or (verdict.status == :unknown and notes.revisits_unknown)
}

spec fn is_owed_at(judged: [Verdict], notes: Notes, curb: Curb) -> Bool {
  judged.any(it => it.curb == curb and is_owed(it, notes))
}

// The owed curbs come first, in the order that they were judged.
pub fn list(town: Town, judged: [Verdict], notes: Notes) -> List<Errand> {
  claim every curb: Curb {
    is_wanted = is_owed_at(judged, notes, curb) or has_promise(town, notes, curb)
    result.count(it => it.curb == curb) == if is_wanted { 1 } else { 0 }
  }

  claim every errand in result {
    errand.is_owed == is_owed_at(judged, notes, errand.curb)
      and errand.has_its_promises(town, notes)
  }

  owed = judged.filter(it => is_owed(it, notes)).map(it => it.curb)
  var errands = List<Errand>()
  candidates = owed + town.curbs()
  for at, curb in candidates {
    invariant every other: Curb {
      is_wanted = owed.has(other) or has_promise(town, notes, other)
      errands.count(it => it.curb == other)
        == if is_wanted and candidates[..at].has(other) { 1 } else { 0 }
    }

    if errands.any(it => it.curb == curb) { continue }
    errand = Errand { curb, is_owed: owed.has(curb), promised: promised_at(town, notes, curb) }
    if errand.is_owed or not errand.promised.is_empty() { errands.push(errand) }
  }

  errands
}

fn promised_at(town: Town, notes: Notes, curb: Curb) -> List<Address> {
  claim Errand { curb, is_owed: false, promised: result }.has_its_promises(town, notes)
  claim result.is_empty() == not has_promise(town, notes, curb)

  var promised = List<Address>()
  for home in 0..town.bins(curb) {
    invariant every other: Address {
      is_done = other.curb == curb and other.home < home
      promised.count(it => it == other)
        == if is_done and is_promised(town, notes, other) { 1 } else { 0 }
    }

    invariant every it in promised {
      it.curb == curb and it.home < home and is_promised(town, notes, it)
    }

    address = Address { curb, home }
    if notes.decisions.get(address) == :promised { promised.push(address) }
  }

  promised
}
