# Streets Planned and Driven

Residents say the garbage truck never came, and the driver says it did. This page matches the truck's wobbly position trail to the streets of a made-up town, and shows which sides of which streets were collected, merely passed, missed or lost in a gap. Then it plans the trip back.

It's written in Stet, whose pages are experimental. It has no server, and has only been tried in Chromium.

    stet run --watch    # serves it at http://127.0.0.1:8080, with Node 22.15 or later
    stet prove          # proves the rules
    stet test           # some of the tests need Chromium

## Using it

Pick one of twelve Mondays. The latest has one of everything that can go wrong.

- **Calls** answers each resident about their own bin, and counts the calls that are open. Log a call, close it, or promise that the truck will come back. If the resident rings back, "Emptied after all" closes the call, and marks its curb as collected if that's Unknown. Click any curb or house on the map for that curb's evidence and its homes.
- **To check** lists what's in doubt. Move a stretch to any street within 45 m of its readings, or record what you've found out about a curb.
- **Return trip** covers the curbs that are still owed, and the bins that you've promised. It gives the streets to each stop and then the way home, and says wherever the truck has to turn round. On its map, each promised bin at a stop is a blue dot, and the street names are on plates over the trip's line. Mark streets as blocked, and print it for the driver.
- **Curbs** has them all, to search, sort or download, and the blocks with no homes below them.
- **Replay** plays the day back, with each reading tied to the place that it was matched to.

A curb that a doubtful stretch may explain says "Check first", and why, whether or not anyone called. That shows in Calls, on the return trip, on the driver's sheet and in the download's "Warning" column. It changes no status, and the curb stays on the list.

Your notes, calls and decisions belong to their day, and are saved in the browser. They can be undone until you open another day, or another tab saves. Press `?` for the keys.

If some saved notes can't be read, the page says so, and shows the days that can. It refuses every change until you agree to discard the rest. A day is kept or discarded whole, and one with a field that this page doesn't know counts as unreadable.

## How a curb is judged

A curb is one side of one block. The truck's arm is on its right, so it can only serve a curb in one direction. The first row that fits gives the status.

| Status | When |
|-|-|
| Collected | At least two in three of its bins were lifted there, with the truck standing. |
| Unknown | The readings stop for over 20 seconds, and there was time for the truck to be there. |
| Passed | The truck went along it, but lifted too few bins or none. |
| Missed | The truck never came, or only went the other way. |

A lift counts only if the reading just before or just after it shows 0 km/h. It goes to that reading's curb, or to the earlier one's if both do. Any other lift outside a gap is a jolt.

The brief left these open, so they were decided here:

- The supervisor's finding overrides the table. She can mark a curb as collected only if it had a lift or is in a gap. If a later correction takes that away, her finding is set aside.
- A lift in a gap is credited to no curb, since the path there is a guess. It does take 9 seconds from the time that the truck had to drive, unless the gap has another lift under 9 seconds from it, when both may be jolts. A lift outside the gap takes none.
- A reading that leaps further than the truck's speed explains is a stray. It's put back between its neighbors, as are up to three in a row, or dropped if it has none on one side.
- A reading that's over 45 m from every street is ignored unless it's pinned, so a run of those makes a gap too.
- The arm needs 9 seconds for a lift, so of a quicker burst only the first counts.
- A "confirmed miss" is any curb that's passed or missed. Unknown curbs join the return trip if she asks.
- A curb that's blocked or cut off stays on the return list, as out of reach. The depot's drive can't be blocked.
- Every street is two-way, and the truck turns round only at a junction or a dead end.

## How a home is answered

Each of a curb's credited lifts is tied to a different home there. The lifts keep their order along the curb, and go to the homes that make the total distance from their matched places least. Ties go to the homes that the truck reaches first. With more lifts than homes, the latest in time are left over. The first row that fits gives the answer.

| Answer | When |
|-|-|
| Check first | A doubtful stretch may explain its curb. |
| The truck came, or It was missed | The supervisor has made a finding on its curb. |
| Lifted, with the time | It has a lift. |
| Can't tell yet | A gap reaches its curb, even one that's collected. |
| No lift here | Other homes on its curb have a lift. |
| It only passed, or It was missed | Otherwise, as its curb was. |

## Calls and promises

- A home has one call a day, so entering it again just shows that call. Capitals and extra spaces in an address don't matter, and one that the town lacks is refused.
- Logged calls are numbered after the day's own. If one is deleted, those after it move up.
- A call is open until it's closed or its bin is promised, whatever its answer. Taking either back reopens it. Only an open call can be closed, promised or deleted, and the day's own can't be deleted.
- A promised bin puts its curb on the return list. If the curb isn't otherwise owed, the stop says "Promised", and is for those bins alone. If it is, it's one stop with all its bins. Either way it gives the promised addresses in driving order, and so does a curb that's out of reach, and the download's last column.
- An open or promised call says "Out of reach" whenever no open way leads to its curb, whatever that curb's status, with the reason that Return trip gives. That's in Calls and on the curb's panel. The call keeps its answer, and she can still promise.
- Callers' names and words stay off the driver's sheet.

Three rules always hold:

- Every promised bin is on the return list exactly once, whatever else changes, until the promise is taken back.
- Calls and decisions take no confirmed miss off the list, and never change or remove a finding. They change no curb's status, except that "Emptied after all" makes an Unknown curb Collected.
- No home is told "Lifted" without a credited lift on its curb that no other home was given.

## When a resident rings back

An open call has the button "Emptied after all", in Calls and on its curb's panel. It asks nothing, and closes the call with that note. What it does to the caller's curb goes by that curb's status at that moment.

| The curb | What happens to it |
|-|-|
| Unknown | It's marked as collected, by a finding such as "22 Willow Drive rang back". |
| Collected | Nothing, so the neighbors keep their own answers. |
| Passed or Missed | Nothing. It stays on the return list, and the page tells her why: she marked it as not collected, or else too few bins were lifted, or none. |

She can still mark a curb that had a lift as collected by hand. Driving past never counts as service, so a resident's word doesn't make a curb with no lift and no gap Collected, by the button or by hand.

- One press is one step. A single Undo takes back all that it did, and all of it lasts through a reload.
- It opens, closes or promises no other call, and changes no other curb's status.
- Afterwards the call and the finding are separate. Reopening the call leaves the finding, and withdrawing the finding leaves the call closed.
- None of it shows on the driver's sheet.

## Limits

The first three give no wrong status on the twelve Mondays, but could with a real truck.

- **A gap's reach** assumes at most 32 km/h, 9 seconds for each lift, and 150 m of driving for each U-turn. A lone jolt or a quick turn in the dark can thus leave a collected curb called missed. Assuming less would hide real misses among the unknowns, which stay off the return trip by default.
- **The arm's log doesn't say what was lifted.** One bin that's lifted again counts again, and so does a jolt while the truck stands. A real lift between two moving readings is a jolt.
- **Some strays can be believed:** a run of four or more, or two near a corner, where the truck might have driven. They can then change a status, and may not be listed under To check.
- **A lift can be tied to a neighbor's bin,** since positions wobble. A home can then be told "Lifted" when its bin wasn't, and its neighbor "No lift here" when it was.
- **At a street corner, part of a house can be hidden** by the other street's house or numbered disc. A click goes to whichever is on top.
- **On a phone with the whole map showing,** the zoom buttons cover a few houses.
- **A half-typed note or call goes** when you leave its curb or its list.

## What's proved

These hold for any town, readings, lifts and notes. Their claims are in site/src/rules, mostly in review.stet, but for one in app.stet. They share three limits:

- **They go by the matched path.** That it's the way the truck really went, on the right street and in the right direction, is only tested. So is which readings are moved as strays, and how far.
- **How far a gap reaches beyond that path is only tested.** A curb is "in a gap" if it's found to be within that reach. Too long a reach would make real misses unknown, which keeps them off the return trip by default. Too short a one would have collected curbs called missed.
- **They're about the answers that the rules give the page.** That the rules always finish, and that the page gives them the right day and notes, and shows, saves and undoes correctly, is only tested.

**The path**

- **The matched path follows connected streets** from the depot and back, however it has been corrected.
- **Each matched reading is one of the shift's,** with its own time and speed, in order of time. Just two are added, which put the truck at the depot as the shift starts and ends.
- **A pinned reading lands on its pin's block,** and any other on a block within 45 m of it. A stray is measured from the place that it was put back to.
- **A reading is left out only** if it's outside the shift, has no other in the 20 seconds before it or in the 20 after, or is unpinned and over 45 m from every street.

**The statuses**

- **Every planned curb has exactly one status.**
- **No lift is made up or dropped from the arm's log.** A lift is credited only if it's outside any gap and beside a matched reading of 0 km/h, and then to that reading's curb. The two readings that are added at the depot never earn a lift.
- **No two credited lifts are under 9 seconds apart.** Outside a gap, a lift beside a standing reading goes uncredited only if it's that soon after another such lift.
- **Lifts earn the status.** Without a finding, a curb is collected just when it's credited with at least one lift, and with two for every three of its bins.
- **Driving past is never service.** A curb is collected only if the truck was seen standing there as a lift was logged. The one exception is a curb in a gap that the supervisor marks as collected.
- **The path runs along a passed curb in that curb's own direction.** Without a finding, it doesn't for a missed one.
- **A planned curb in a gap is unknown,** unless enough of its lifts were seen or the supervisor has made a finding on it. That includes every curb that the path runs along during the gap.
- **Nothing else is unknown,** and each gap really is over 20 seconds between one matched reading and the next.
- **Findings are followed.** A curb that she marks as not collected is missed. One that she marks as collected is collected, if it has a credited lift or is in a gap.
- **Changing one note keeps the rest.** A finding replaces only one on the same curb, a closure only one on the same block, and a pin only those that overlap it in time. Removing one removes no other.

**Homes and calls**

- **No home is told "Lifted" without a credited lift on its curb, at that time, that no other home was given.** Unless the curb says "Check first" or has a finding, a lift is left over only if every home there has one. It isn't proved that the lift was of that home's own bin, and sometimes it's a neighbor's.
- **On a curb that a gap reaches, a home is told only "Check first", "Lifted" or "Can't tell yet",** unless she has made a finding.
- **Logging, deleting, closing, promising or reopening a call changes no curb's status.** The statuses follow from the record, the pins and the findings alone. "Emptied after all" can change one, since it can make a finding.
- **A home has at most one call on the list,** and logging a second changes nothing. Only an open call can be deleted, closed or promised.
- **A promise stands until it's taken back.** No pin, finding or closure changes it, and nor does anything that's done to another call. That the switch for unknown curbs leaves it alone is only tested.
- **"Emptied after all" closes an open call with that note, and changes no other call.** It does nothing to a call that isn't open.
- **When it closes a call, the caller's curb ends up collected if it was unknown,** by a finding that gives the caller's address. Otherwise no finding is made. No other status changes.
- **It takes no passed or missed curb off the return list, and never changes or removes a finding.** Each such curb keeps all its bins. The reason that she's given is only tested.

**The return trip**

- **Every passed or missed curb is on the return list with all its bins,** whatever the calls and decisions. So are the unknown ones when she asks. Any other planned curb is there just when it has a promised bin, and then counts those bins alone.
- **Every promised bin is on the return list exactly once.** Its curb is listed once, as a stop or as out of reach, with its promised addresses in the order of the curb's homes, and no others.
- **A listed curb is a stop if any open way leads to it,** so it's out of reach only when it really is.
- **A home is found to be out of reach just when a promise to it would be listed so,** whatever its curb's status. That open and promised calls show this, and the reason that they give, is only tested.
- **The trip goes from the depot and back** along connected streets, and keeps out of blocked ones.
- **It takes its stops in the order of the driver's list,** each with that curb on its right. Each stop has one approach, and following those in turn, and then the way home, retraces the whole trip. Putting them into words is only tested.

**Saved notes**

- **Saved notes that are found to be unreadable are kept just as they are,** and no new note is taken until they're discarded.
- **They're discarded only after a yes in a dialog,** and the days that could be read are kept.
- **Changing one day's notes keeps every other day's.**

## What's only tested

- That a review always finishes without a panic, which is tried on jumbled readings, lifts and notes.
- That the matched path is the one that the truck took, that every real lift lands on its own curb, and how far a gap reaches. The days come from a simulated truck, so the review is marked against the truth on 120 of them. With the doubtful stretches corrected, every status on those is right or unknown. The same held in a trial of 5,000 days, though on at least nine a lift went to a curb that wasn't its own.
- Which readings are strays, and where they're put back. No claim limits how far a reading is moved.
- The geometry, including the distance from a reading to a street, which the claims share with the code.
- Which stretches are called doubtful, and which curbs say "Check first".
- That lifts go to the homes that make the total distance least, which is compared with trying every choice, and the order of a home's answers.
- That the planned route takes in every curb that has homes.
- Which address her typing means, and what's suggested.
- That the return trip is short. Its distances are compared with a plain model, but its order is found by a heuristic, and may not be the shortest.
- That every house on the map opens its own curb. Each is clicked in Chromium, at the corner that's nearest another block.
- Which saved text counts as unreadable, which days are read from it, and that nothing else in the page overwrites it.
- Everything that the page draws, says, saves and undoes. The tests press Print, and read the driver's sheet in Chromium's print styles. None sees the browser's own print dialog, or where the pages break.

## The code

| In site/src | What's there |
|-|-|
| rules/ | The town, the search for strays, the Viterbi matcher, the verdicts, the homes' answers, the calls, the return list, the trip planner and the notebook, with no vars or views. Start at review.stet. |
| sample/ | Wrenfield, the simulated truck and its days |
| desk, focus, camera, replay | The page's state |
| app.stet, views/ | What it draws |

The page uses Stet's look, zoomable, data_table, undo, tabs, combobox, dialog, toasts, tooltips, shortcuts and icons. It leaves out extra/panes, since the map zooms and the panel has to go under it on a phone, and uploads, since no real truck has a record of a made-up town. A curb's homes are a plain list and not a data_table, since they keep their driving order, and a row opens into a form.
