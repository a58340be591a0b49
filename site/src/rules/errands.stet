// What the truck has to go back for: whole curbs that are owed, and single bins that were promised.
import ./notes { Notes }
import ./town { Address, Curb, Town }
import ./verdicts { Verdict }

// The work at one curb on the return list. `promised` is in driving order.
pub data Errand { curb: Curb, is_owed: Bool, promised: List<Address> }

// A curb that isn't owed is visited for its promised bins alone.
pub fn Errand.bins(self, town: Town) -> Size {
  if @is_owed { town.bins(@curb) } else { @promised.size }
}

pub fn is_owed(verdict: Verdict, notes: Notes) -> Bool {
  verdict.status.needs_service or (verdict.status == :unknown and notes.revisits_unknown)
}

pub fn list(town: Town, judged: [Verdict], notes: Notes) -> List<Errand> {
  var curbs = judged.filter(it => is_owed(it, notes)).map(it => it.curb)
  owed = curbs.size
  for curb in town.curbs() {
    if not curbs.has(curb) and not promised_at(town, notes, curb).is_empty() { curbs.push(curb) }
  }

  List.filled_by(curbs.size, i => Errand {
    curb: curbs[i],
    is_owed: i < owed,
    promised: promised_at(town, notes, curbs[i]),
  })
}

fn promised_at(town: Town, notes: Notes, curb: Curb) -> List<Address> {
  town.addresses(curb).filter(it => notes.decisions.get(it) == :promised)
}
