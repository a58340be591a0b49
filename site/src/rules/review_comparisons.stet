// The rules that compare two reviews, which no claim on `review` can state. The page never runs
// this code, but its claims are proved for all arguments, as any others are.
part of review

// A home is out of reach just when a promise to it would have to wait. `promising` is any notes
// that have that promise, and the same closures.
pub proof fn out_of_reach_foretells_a_promise(
  roads: Roads,
  planned: [Curb],
  shift: Shift,
  notes: Notes,
  promising: Notes,
  address: Address,
) {
  require identical(promising.closures, notes.closures)
  require is_promised(roads.town, promising, address)

  claim if review(roads, planned, shift, notes) returns now {
    if review(roads, planned, shift, promising) returns promised {
      now.is_out_of_reach(address.curb) == promised.return_trip.waiting.has(address.curb)
    }
  }
}

// The reviews on either side of one press of "Emptied after all", and the notes that it leaves.
// `is_settled` is whether it closed a call whose curb was unknown.
pub data Press { before: Review, after: Review, changed: Notes, is_settled: Bool }

// A settled curb is collected, and no other status changes.
spec fn Press.settles_only(self, curb: Curb) -> Bool {
  every now in @after.verdicts {
    if now.curb == curb and @is_settled {
      now.status == :collected
    } else {
      every was in @before.verdicts { was.curb != now.curb or was.status == now.status }
    }
  }
}

// Every passed or missed curb is still on the return list, with all its bins.
spec fn Press.loses_no_miss(self, town: Town) -> Bool {
  every was in @before.verdicts {
    if was.status is :passed | :missed {
      is_listed(@after.return_trip, was.curb)
        and @after.errand(was.curb)?.bins(town) == town.bins(was.curb)
    }
  }
}

// Each of her findings is still there, even one that's set aside, and none is overruled.
spec fn Press.loses_no_finding(self, notes: Notes) -> Bool {
  every made in notes.findings {
    @changed.findings.has(made) and @changed.finding(made.curb) == notes.finding(made.curb)
  }
}

// Presses the button on a copy of the notes, which a lemma can't do. It's none if the caller's curb
// isn't planned.
pub fn press_emptied_after_all(
  roads: Roads,
  planned: [Curb],
  shift: Shift,
  notes: Notes,
  own: [Call],
  address: Address,
) -> Press? {
  claim if result is some(press) { press.settles_only(address.curb) }

  // These say what a resident's word must never cost the neighbors or the supervisor, whichever
  // curbs the button is meant to mark.
  claim if result is some(press) { press.loses_no_miss(roads.town) }
  claim if result is some(press) { press.loses_no_finding(notes) }

  before = review(roads, planned, shift, notes)
  verdict = try before.verdict(address.curb)
  var changed = notes
  changed.close_call_as_emptied(roads.town, own, address, verdict)
  after = review(roads, planned, shift, changed)
  is_closed = changed.decisions.has(address) and not notes.decisions.has(address)
  is_settled = is_closed and verdict.status == :unknown

  // Each curb keeps its evidence, so its status changes only with the finding that's followed.
  prove every was in before.verdicts {
    every now in after.verdicts {
      if now.curb == was.curb { now.evidence == was.evidence }
    }
  }

  prove every was in before.verdicts {
    was.finding == verdicts.followed(notes.findings, was.curb, was.evidence)
  }

  prove every now in after.verdicts {
    now.finding == verdicts.followed(changed.findings, now.curb, now.evidence)
  }

  prove every now in after.verdicts {
    if now.curb == address.curb and is_settled { now.status == :collected }
  }

  prove every was in before.verdicts {
    every now in after.verdicts {
      if now.curb == was.curb and not (now.curb == address.curb and is_settled) {
        now.finding == was.finding
      }
    }
  }

  prove every was in before.verdicts {
    every now in after.verdicts {
      if now.curb == was.curb and now.finding == was.finding { now.status == was.status }
    }
  }

  // An unknown curb has no finding to lose.
  prove every made in notes.findings { made.curb != address.curb or verdict.status != :unknown }

  // So each curb that wasn't unknown is judged as it was, and a miss is listed as any miss is.
  prove every was in before.verdicts { was.curb != address.curb or was.status == verdict.status }
  prove every was in before.verdicts { planned.has(was.curb) }
  prove every was in before.verdicts { after.verdicts.count(now => now.curb == was.curb) == 1 }

  prove every now in after.verdicts {
    if now.status is :passed | :missed { is_listed(after.return_trip, now.curb) }
  }

  prove every now in after.verdicts {
    if now.status is :passed | :missed {
      after.errand(now.curb)?.bins(roads.town) == roads.town.bins(now.curb)
    }
  }

  prove every was in before.verdicts {
    if was.status != :unknown {
      after.verdict(was.curb) is some(now) and now.curb == was.curb and now.status == was.status
    }
  }

  Press { before, after, changed, is_settled }
}
