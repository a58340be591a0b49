// Every day's notes, and the text that the browser keeps them in.
import json { Json }
import ./notes { Notes }

// If the saved text can't all be read, `unread` has it whole, and `days` has the days that can be.
pub type Notebook { pub readonly days: Map<Int, Notes> = Map(), pub readonly unread: Text? = none }
  // Nothing changes until the supervisor gives that text up.
  claim every method except [discard] {
    if (old @unread) is not none { identical(self, old self) }
  }

pub Notebook is Json { skip unread }

pub fn Notebook.new() -> Notebook { Notebook {} }

// The reading is strict, since the next save would drop a field that was skipped.
pub fn from_text(saved: Str) -> Notebook {
  claim result.unread is none or result.unread == saved

  whole = json.decode_strict<Notebook>(saved) catch _ {
    return Notebook { days: readable_days(saved), unread: saved }
  }

  Notebook { days: whole.days }
}

fn readable_days(saved: Str) -> Map<Int, Notes> {
  var days = Map<Int, Notes>()
  parsed = json.parse(saved) catch _ { return days }
  entries = parsed.at("days").as_list() else return days
  for entry in entries {
    (day, notes) = entry.decode_strict<(Int, Notes)>() catch _ { continue }
    if not days.has(day) { days[day] = notes }
  }

  days
}

// Text that couldn't be read is saved again just as it was.
pub fn to_text(notebook: Notebook) -> Text {
  claim if notebook.unread is some(saved) { result == saved }

  notebook.unread else json.encode(notebook)
}

pub fn Notebook.write(edit self, day: Int, take notes: Notes) {
  claim @unread == old @unread
  claim if @unread is none { @days.get(day) == notes }
  claim every other, kept in old @days { other == day or @days.get(other) == kept }

  if @unread is none { @days[day] = notes }
}

// `agreed` is the text that she was asked about. Another tab may have saved something else since.
pub fn Notebook.discard(edit self, agreed: Str) {
  claim identical(@days, old @days)
  claim @unread == if (old @unread) == agreed { none } else { old @unread }

  if @unread == agreed { @unread = none }
}
