// The supervisor's desk: the day that's open, and its review.
import ./rules/notes { Notes }
import ./rules/review
import ./rules/roads { Roads }
import ./sample/days { DayNumber }
import ./sample/wrenfield

pub live town = wrenfield.town()
live open_roads = Roads(@town)
pub live route = wrenfield.route(@open_roads)

pub var day_number: DayNumber = 0
pub live day = days.make(@town, @route.stops, @day_number)
pub live findings = review.review(@open_roads, @route.stops, @day.shift, Notes {})
