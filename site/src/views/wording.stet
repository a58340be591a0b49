// How the page puts things into words.
import locale
import ../sample/days { DayNumber }

pub fn day(number: DayNumber) -> Text { "Monday, {locale.date(days.date_of(number))}" }
