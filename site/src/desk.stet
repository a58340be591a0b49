// The supervisor's desk: the day that's open, and its review.
import storage
import ./rules/notes { Notes }
import ./rules/review
import ./rules/roads { Roads }
import ./rules/stretches as legs
import ./sample/days { DayNumber }
import ./sample/wrenfield

pub live town = wrenfield.town()
live open_roads = Roads(@town)
pub live route = wrenfield.route(@open_roads)

// Each tab has its own day open, which lasts through a reload.
live open_day = storage.slot<DayNumber>("day", 0, area: :session)

pub live day_number = @open_day.value
pub live day = days.make(@town, @route.stops, @day_number)
pub live findings = review.review(@open_roads, @route.stops, @day.shift, Notes {})
pub live stretches = legs.of(@findings.track, @findings.lifts)

pub fn open(number: DayNumber) { @open_day.set(number) }
