# Streets Planned and Driven

Residents say the garbage truck never came, and the driver says it did. This page matches the truck's wobbly position trail to the streets of a made-up town, and shows which sides of which streets were collected, merely passed, missed or lost in a gap. Then it plans the trip back.

It's written in Stet, whose pages are experimental. It has no server, and has only been tried in Chromium.

    stet run --watch    # serves it at http://127.0.0.1:8080, with Node 22.15 or later
    stet prove          # proves the rules
    stet test           # some of the tests need Chromium

## Using it

Pick one of twelve Mondays. The latest has one of everything that can go wrong.

- **Calls** answers each resident from the record. Click any curb on the map for its evidence.
- **To check** lists what's in doubt. Move a stretch to the street that it belongs on, or record what you've found out about a curb.
- **Return trip** covers the curbs that are still owed. Mark streets as blocked, and print it for the driver.
- **Curbs** has them all, to search, sort or download.
- **Replay** plays the day back, with each reading tied to the place that it was matched to.

Your notes are saved in the browser, and can be undone. Press `?` for the keys.

## How a curb is judged

A curb is one side of one block. The truck's arm is on its right, so it can only serve a curb in one direction. The first row that fits gives the status.

| Status | When |
|-|-|
| Collected | At least two in three of its bins were lifted there, at 8 km/h or less. |
| Unknown | The readings stop for over 20 seconds, and there was time for the truck to be there. |
| Passed | The truck went along it, but lifted too few bins or none. |
| Missed | The truck never came, or only went the other way. |

The brief left these open, so they were decided here:

- The supervisor's finding overrides the table. She can mark a curb as collected only if it had a lift or is in a gap. If a later correction takes that away, her finding is set aside.
- A lift in a gap is credited to no curb, since the path there is a guess.
- A "confirmed miss" is any curb that's passed or missed. Unknown curbs join the return trip if she asks.
- A curb that's blocked or cut off stays on the return list, as out of reach. The depot's drive can't be blocked.
- Every street is two-way, and the truck turns round only at a junction or a dead end.

## What's proved

These are claims on `review` in site/src/rules/review.stet, and hold for any town, readings, lifts and notes.

- **The matched path follows connected streets,** however it has been corrected.
- **Driving past is never service.** A collected curb had a lift beside a slow reading that was matched to it, outside any gap. The one exception is a curb in a gap that the supervisor vouches for.
- **Lifts earn the status.** Without a finding, a curb is collected just when two in three of its bins have lifts placed on it.
- **A gap is unknown.** Any planned curb that the path runs along during a gap is unknown, unless enough of its lifts were seen or the supervisor has made a finding on it. So is any other that's found to be within the gap's reach.
- **Every planned curb has exactly one status.**
- **Every passed or missed curb is on the return list,** including any that she marked as not collected, and no collected curb is.
- **The return trip** follows connected streets, drives along each of its stops with that curb on its right, and keeps out of blocked streets.

The proofs cover calls that return. That a review always finishes without a panic is only tested.

## What's only tested

- That the matched path is the one that the truck took, that every real lift is placed, and how far a gap reaches. The days come from a simulated truck, so the review is marked against the truth on 120 of them. With the doubtful stretches corrected, every status but unknown is right on all of those. It isn't infallible: in a trial of 1,500 days, three had a collected curb called passed, since one of its lifts wasn't placed on it. Such a curb is listed under To check, and is on the return trip meanwhile.
- Which stretches are called doubtful.
- That a curb is out of reach only when there's really no way to it, which is compared with a flood fill.
- That the return trip is short. It's found by a heuristic, and may not be the shortest.
- Everything that the page draws, says, saves and undoes.

## The code

| In site/src | What's there |
|-|-|
| rules/ | The town, the Viterbi matcher, the verdicts and the trip planner, with no vars or views. Start at review.stet. |
| sample/ | Wrenfield, the simulated truck and its days |
| desk, focus, camera, replay | The page's state |
| app.stet, views/ | What it draws |

The page uses Stet's look, zoomable, data_table, undo, tabs, combobox, dialog, toasts, tooltips, shortcuts and icons. It leaves out extra/panes, since the map zooms and the panel has to go under it on a phone, and uploads, since no real truck has a record of a made-up town.
