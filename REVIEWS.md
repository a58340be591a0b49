# Reviews

## January 9, 2027, at 210a230

One small bug was found. No wrong status, lost note or panic was seen, and no proved rule was broken.

### What was tried

- In Chromium, all twelve Mondays' calls, checks and directions. About 1,100 random presses, checking the return list against the misses and promises, and then undoing, redoing and reloading each session.
- Double clicks at desktop and phone widths, the keys, odd addresses and notes, the download, and the driver's sheet as a PDF on upright and sideways paper.
- Two tabs, a frozen tab, full storage, and saved text that's cut short. With a call from all 410 homes on every day, a press took under a second.
- In tests that weren't committed, each of the 1,336 ways to pin one stretch, and every home's answer against the bins that the simulated truck really lifted. The 24 return trips, with and without the unknown curbs, were compared with the best order of stops: 23 match it, and one is 32 m worse.

### Bugs

1. **A space after a street's name hides its blocks from the supervisor who wants to close one.** It's minor, since deleting the space brings them back.
   - Input: on January 4, open Return trip, and under "Blocked streets" type `Hill Road ` with a space at the end, as a phone's keyboard adds after a suggested word. `Westgate ` does the same.
   - Right answer: 1–10, 11–20 and 21–30 Hill Road, as without the space. All three are open, and both the caller's address and the search in Curbs ignore such a space.
   - What it did: it offered nothing, and said "No open block has that name."

### For the owner to decide

These follow the ticket or README.md, but could hurt a resident. Each starts from a day with no notes.

1. **One resident's "Emptied after all" takes the neighbors' full bins off the trip.** On January 4, 11–23 Kiln Road had one lift for seven bins, at number 11. Log 11 and 13 Kiln Road, and press the button on 11. The trip drops from 8 stops and 43 bins to 7 and 36, and the curb leaves To check. Number 13's call is still open, but its answer goes from "No lift here" to "The truck came". Six bins were never emptied, and there's no warning. Should the button mark a curb whose record shows that other bins were left?
2. **The button replaces her own finding of "not collected" without saying so.** On January 4, mark 20–28 Willow Drive as not collected, with the note "Went and saw 26 still full". Then press the button on 22 Willow Drive in Calls. The confirmed miss leaves the trip, which goes from 9 stops to 8, and her note is gone. Undo brings it back, but not after a reload. Should she be told, or her finding be kept?
3. **The button does half of what the ticket asks on four of January 4's six calls.** On a curb with no lift and no gap, such as 13 Hill Road's, it closes the call and says that the curb stays on the trip. The ticket has it mark any curb, but SPEC.md says that driving past is never service. Is a resident's word enough there?
4. **Some homes are told "Lifted" when their bin wasn't, on the page's own days.** With the doubtful stretches corrected, that's 13 homes over the twelve Mondays, and 11 neighbors are wrongly told "No lift here". On December 28, log 31 and 29 Quay Road. Number 31 is told "A lift at 7:12 is tied to this bin", though it's the one that wasn't lifted, and 29 is told "No lift here". None of the days' own callers is affected. The page warns that positions wobble, but says the same for every home. Should it give a less certain answer when a curb has fewer lifts than bins?
5. **Six curbs that really weren't collected are Unknown, and so off the trip by default.** They're 1–9 Meadow Way on November 30, 30–36 Baker Street on November 23, 9–15 Orchard Avenue and 2–12 Beacon Road on November 16, 19–27 Baker Street on November 9, and 9–17 Baker Street on October 19. Each is under To check. Should unknown curbs be visited unless she says otherwise?

## January 9, 2027, at 4edb16a

A second review, which looked where the first didn't. One more small bug was found. No wrong status, lost saved note or panic was seen on the twelve Mondays, and no proved rule was broken.

### What was tried

All of it was in Chromium, on the site that `stet build` makes, but for the last item.

- Where a click lands, for every planned curb's line and each of the 410 houses, at desktop and phone widths.
- The browser's own print dialog, with the map zoomed in, in dark mode and with a notice on screen. The sheet's first page had the whole map each time, and no notice.
- Touch and double taps, a held Enter, the keys under the help and in a field, small windows, high contrast, and four time zones.
- The replay from end to end on every day, the reason given for every curb that isn't collected, and sorting and searching Curbs.
- 158 pins, 10 to 18 at once on each day, around the depot and the foundry. Each could be removed again, and the first statuses came back.
- Storage that the browser refuses, a slow load, and coming Back to the page after another tab had saved.
- In code that wasn't committed, two of README.md's limits. A lone jolt in a gap made no emptied curb a miss. On October 26, runs of readings were moved 106 m at 109 places. Three in a row gave no wrong status, four did at 5 places, and six at 58. Only one of those had nothing under To check, and none hid a real miss.

### Bugs

1. **Clicking the homes at 11–19 Foundry Street opens another street, and says that nobody lives there.** No status changes, and the curb's thin line still opens it. But this is the curb that says "Check first" on six of the twelve Mondays.
   - Input: on January 4, click any of the red houses beside call 2's disc on the map, between Foundry Street and Tanner's Lane. It's the same zoomed in.
   - Right answer: the panel for 11–19 Foundry Street, which is Missed, with 5 bins and an open call. README.md says "Click any curb on the map for its evidence and its homes", and no other house in town opens a curb that isn't its own.
   - What it did: it highlighted those red houses, and opened "Tanner’s Lane, north side", which says "Nobody lives on this side, so there’s nothing to collect." That panel's "Mark blocked" is for Tanner's Lane too.

### For the owner to decide

These follow README.md, but could hurt a resident. Each starts from January 4 with no notes.

1. **She can promise a bin that the truck can't reach, and Calls doesn't say so.** In Return trip, press "Medlar Close is still blocked". Then, in Calls, press Promise on 9 Medlar Close. The call says "Promised" and is no longer open, with no warning. Only Return trip shows that the bin is out of reach, and so on no stop. Should the call say so while the resident is on the phone?
2. **Looking something up during a call loses the call that she's typing.** In Calls, type `5 Hill Road` and what they said. Open Return trip to see whether the truck is going that way, and come back to Calls. The fields are empty, nothing was logged, and Undo has nothing to bring back. Should the typing be kept until the day changes?
