# Streets Planned and Driven

Residents say the garbage truck never came, and the driver says it did. This page is for the supervisor who has to settle that. It matches the truck's wobbly position trail to the streets of a made-up town, and shows which sides of which streets were collected, merely passed, missed or lost in a gap. Then it plans the trip back.

## Starting it

The page is written in Stet, whose pages are experimental. It has no server, and has only been tried in Chromium.

    stet run --watch    # serves it at http://127.0.0.1:8080, with Node 22.15 or later
    stet prove          # proves the rules
    stet test           # runs the tests, some of which need Chromium

## A morning's work

1. Open the page. It has twelve Mondays and starts on January 4, which has one of everything that can go wrong. With no notes yet, it counts 68 Collected, 3 Passed, 5 Missed and 3 Unknown.
2. Open **To check**, which lists what's in doubt, and click "Tanner’s Lane at 7:16". The truck seems to have lifted four bins where nobody lives, so press "Move to 11–20 Foundry Street". The counts become 69, 3, 4 and 3.
3. Open **Return trip**, which has 7 stops and 38 bins. The driver couldn't get into Medlar Close, so press "Medlar Close is still blocked". That leaves 5 stops and 26 bins.
4. A resident rings. Open **Calls**, type `17 Orchard Avenue` as the caller's address, and press Enter. The answer is "No lift here", so press "Promise" on that call.
5. Go back to **Return trip**. It has 6 stops, 27 bins and 3.6 km, and lists the two curbs of Medlar Close as out of reach. Press "Print" for the driver's sheet.

You can also click any curb or house on the map to see that curb's evidence and homes, record a finding on it, or mark its block as blocked. **Curbs** lets you search, sort and download all the curbs, and lists the blocks with no homes below them. **Replay** plays the day back, with each reading tied to the place that it was matched to. Press `?` for the keys.

## What's proved, and what's only tested

The proofs cover the matched path, the statuses, the return list and the keeping of notes. Each rule below is under "Proved" or "Only tested". A proved rule holds for any town, readings, lifts and notes, within three limits:

- **The proofs go by the matched path.** That it's the way the truck really went, on the right street and in the right direction, is only tested. So is the geometry, such as the distance from a reading to a street, which the claims share with the code.
- **How far a gap reaches beyond that path is only tested.** A curb is "in a gap" if it's found to be within that reach. Too long a reach would make real misses unknown, and too short a one would have collected curbs called missed.
- **The proofs are about the answers that the rules give the page.** That the rules always finish without a panic is only tested, on jumbled readings, lifts and notes. So is that the page gives them the right day and notes, and everything that it draws, says, saves and undoes.

The days come from a simulated truck, so the tests mark the review against the truth on 120 of them. With the doubtful stretches corrected, every status on those is right or unknown. The same held in a trial of 5,000 days, though on at least nine a lift went to a curb that wasn't its own. In Chromium, other tests click every house to see that it opens its own curb, and read the driver's sheet in the print styles. None sees the browser's own print dialog, or where the pages break.

## The rules

### The path

Moving a stretch to another street *pins* its readings there. A reading that leaps further than the truck's speed explains is a *stray*.

Proved:

- The matched path follows connected streets from the depot and back, however it has been corrected.
- Each matched reading is one of the shift's, with its own time and speed, in order of time. Just two are added, which put the truck at the depot as the shift starts and ends.
- A pinned reading lands on its pin's block, and any other on a block within 45 m of it. A stray is measured from the place that it was put back to.
- A reading is left out only if it's outside the shift, has no other in the 20 seconds before it or in the 20 after, or is unpinned and over 45 m from every street.
- Each *gap* is over 20 seconds between one matched reading and the next, and takes in every curb that the path runs along meanwhile. So a run of readings that are left out can make one too.

Only tested:

- Every street is two-way, and the truck turns round only at a junction or a dead end.
- A stray is put back between its neighbors, as are up to three in a row, or dropped if it has none on one side. No claim says which readings are strays, or limits how far one is moved.
- A gap also reaches any curb where there was time for the truck to be. Each lift in the gap takes 9 seconds from that time, unless the gap has another under 9 seconds from it, when both may be jolts. A lift outside the gap takes none.
- A stretch is doubtful if its readings keep well to one side of its street, or it has lifts where nobody lives. Any stretch can be moved to a street within 45 m of its readings.

### Lifts and statuses

A *curb* is one side of one block. The truck's arm is on its right, so it can only serve a curb in one direction. A *finding* is the supervisor's own word that a curb was or wasn't collected.

Proved:

- No lift is made up or dropped from the arm's log. One is *credited* only if the reading just before or just after it shows 0 km/h, and then to that reading's curb. A lift in a gap is credited to no curb, since the path there is a guess, and the two readings added at the depot never earn one.
- The arm needs 9 seconds for a lift, so no two credited lifts are closer than that. Outside a gap, a lift beside a standing reading goes uncredited only if it's that soon after another such lift.
- Every planned curb has exactly one status. Without a finding, the first row that fits gives it.

  | Status | When |
  |-|-|
  | Collected | It's credited with at least one lift, and with two for every three of its bins. |
  | Unknown | It's in a gap. |
  | Passed | The path runs along it in its own direction. |
  | Missed | The path never comes to it, or only goes the other way. |

- A finding overrides the table. A curb that she marks as not collected is Missed. One that she marks as collected is Collected, if it has a credited lift or is in a gap.
- Driving past is never service. Whatever she or a resident says, a curb is Collected only if the truck was seen standing there as a lift was logged, or it's in a gap.

Only tested:

- The planned route takes in every curb that has homes, and each real lift lands on its own curb.
- If the readings on both sides of a lift show 0 km/h, it goes to the earlier one's curb. Any uncredited lift outside a gap is a *jolt*.
- She can mark a curb as collected only where that finding would be followed. If a later correction takes away the lift or the gap, her finding is set aside.
- A curb that a doubtful stretch may explain says "Check first", and why, whether or not anyone called. That shows in Calls, on the return trip, on the driver's sheet and in the download's "Warning" column. It changes no status, and takes no curb off the return list.

### How a home is answered

Each caller is answered about their own bin, by tying the curb's credited lifts to its homes.

Proved:

- No home is told "Lifted" without a credited lift on its curb, at that time, that no other home was given. Unless the curb says "Check first" or has a finding, a lift is left over only if every home there has one.
- On a curb in a gap, a home is told only "Check first", "Lifted" or "Can't tell yet", unless she has made a finding.

Only tested:

- The lifts keep their order along the curb, and go to the homes that make the total distance from their matched places least, which is compared with trying every choice. Ties go to the homes that the truck reaches first. With more lifts than homes, the latest in time are left over.
- The first row that fits gives the answer.

  | Answer | When |
  |-|-|
  | Check first | A doubtful stretch may explain its curb. |
  | The truck came, or It was missed | She has made a finding on its curb. |
  | Lifted, with the time | It has a lift. |
  | Can't tell yet | Its curb is in a gap, even if it's Collected. |
  | No lift here | Other homes on its curb have a lift. |
  | It only passed, or It was missed | Its curb is Passed, or Missed. |

### Calls and promises

A call is *open* until she closes it or promises its bin, whatever its answer. Taking either back reopens it.

Proved:

- A home has at most one call a day, and logging a second changes nothing. Only an open call can be closed, promised or deleted.
- Logging, deleting, closing, promising or reopening a call changes no finding and no curb's status. The one exception is "Emptied after all", below.
- A promise stands until it's taken back. No pin, finding or closure changes it, and nor does anything that's done to another call.
- A home is found to be out of reach just when a promise to it would be listed so, whatever its curb's status.

Only tested:

- Calls counts the open calls. Those that she logs are numbered after the day's own, which can't be deleted. If one is deleted, those after it move up.
- Addresses are suggested as she types. Capitals and extra spaces don't matter, and an address that the town lacks is refused. Entering a home again just shows its call.
- An open or promised call that's out of reach says so, in Calls and on its curb's panel, with the reason that Return trip gives. It keeps its answer, and she can still promise.
- The switch for unknown curbs leaves a promise alone.

### When a resident rings back

An open call has the button "Emptied after all", in Calls and on its curb's panel.

Proved:

- The button closes an open call with that note. It changes no other call, and does nothing to one that isn't open.
- If the caller's curb is Unknown at that moment, it becomes Collected, by a finding such as "22 Willow Drive rang back". Otherwise no finding is made. No other status changes.
- It never changes or removes a finding, and every Passed or Missed curb stays on the return list with all its bins.

Only tested:

- It asks nothing. On a Collected curb the neighbors keep their own answers. On a Passed or Missed curb it tells her why that stays on the list: she marked it as not collected, or else too few bins were lifted, or none.
- One press is one step, so a single Undo takes back all that it did.
- Afterwards the call and the finding are separate. Reopening the call leaves the finding, and withdrawing the finding leaves the call closed.

### The return trip

Proved:

- Every confirmed miss, which is any Passed or Missed curb, is on the return list with all its bins, whatever the calls and decisions. So are the Unknown curbs if she asks. Any other planned curb is there just when it has a promised bin, and then counts those bins alone.
- Every promised bin is on the list exactly once. Its curb is listed once, with its promised addresses in the order of its homes, and no others.
- A listed curb is a stop if any open way leads to it. One that's blocked or cut off stays on the list, as out of reach.
- The trip goes from the depot and back along connected streets, and keeps out of blocked ones.
- It takes its stops in the order of the driver's list, each with that curb on its right. Following each stop's approach in turn, and then the way home, retraces the whole trip.

Only tested:

- The trip is short. Its distances are compared with a plain model, but its order is found by a heuristic, and may not be the shortest.
- She can mark any block as blocked, except the depot's drive.
- The list gives the streets to each stop and then the way home, and says wherever the truck has to turn round.
- A stop that's only for promised bins says "Promised". The promised addresses show in driving order on any listed curb, and in the download's last column.
- On the trip's map, each promised bin at a stop is a blue dot, and the street names are on plates over the trip's line.
- The driver's sheet has no caller's name or words, and nothing of "Emptied after all".

### Saved notes

Her pins, findings, closures, calls and decisions are her *notes*. They belong to their day, and are saved in the browser, so they last through a reload.

Proved:

- Changing one note keeps the rest, and every other day's. A finding replaces only one on the same curb, a closure only one on the same block, and a pin only those that overlap it in time. Removing one removes no other.
- Saved notes that are found to be unreadable are kept just as they are, and every change is refused until they're discarded. That takes a yes in a dialog, and keeps the days that could be read.

Only tested:

- Changes can be undone until she opens another day, or another tab saves.
- If some saved notes can't be read, the page says so, shows the days that can, and has nothing else that overwrites the rest. A day is kept or discarded whole, and one with a field that this page doesn't know counts as unreadable.

## Limits

The first three give no wrong status on the twelve Mondays, but could with a real truck.

- **A gap's reach** assumes at most 32 km/h, 150 m of driving for each U-turn, and that a lone lift wasn't a jolt. A jolt or a quick turn in the dark can thus leave a collected curb called missed. Assuming less would hide real misses among the unknowns, which stay off the return trip by default.
- **The arm's log doesn't say what was lifted.** One bin that's lifted again counts again, and so does a jolt while the truck stands. A real lift between two moving readings is a jolt.
- **Some strays can be believed,** if they come in a run of four or more, or two are near a corner where the truck might have driven. They can then change a status, and may not be listed under To check.
- **A lift can be tied to a neighbor's bin,** since positions wobble. A home can then be told "Lifted" when its bin wasn't, and its neighbor "No lift here" when it was.
- **At a street corner, part of a house can be hidden** by the other street's house or numbered disc. A click goes to whichever is on top.
- **On a phone with the whole map showing,** the zoom buttons cover a few houses.
- **A half-typed note or call goes** when you leave its curb or its list.

## The code

Start at site/src/rules/review.stet, which works out a whole day, and names its claims by subject.

| In site/src | What's there |
|-|-|
| rules/ | These are the rules and their claims, with no vars or views. The one claim that's elsewhere, on discarding notes, is in app.stet. |
| sample/ | This makes the town of Wrenfield, the simulated truck and its days. |
| desk, focus, camera, replay | These hold the page's state. The desk also saves and undoes. |
| app.stet, views/ | These draw the page, and put its answers into words. |

Each .tests file is named for the module or the feature that it covers. The page tests share the helpers in views/steps.tests, and morning.tests runs the example above.

The page uses Stet's look, zoomable, data_table, undo, tabs, combobox, dialog, toasts, tooltips, shortcuts and icons. It leaves out extra/panes, since the map zooms and the panel has to go under it on a phone, and uploads, since no real truck has a record of a made-up town. A curb's homes are a plain list and not a data_table, since they keep their driving order, and a row opens into a form.
