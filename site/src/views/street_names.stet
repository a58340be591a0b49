// The streets' names on the map. On the return trip they're on plates, which make way for her
// roadblocks.
import ../desk
import ../rules/town { Curb, Town }

// Rough widths for the plates' font in street_names.css, in the map's units. A narrow letter or a
// space takes `narrow_saving` less than a usual letter.
const letter_width = 6.7
const narrow_saving = 3.2
const narrow_letters = " Iiflrt"

// On plates, the names hide whatever runs under them, as the return trip does.
pub view StreetNames(has_plates: Bool) {
  <g class="street-names" class.plated={has_plates} aria-hidden="true">
    for curb in named_curbs(desk.town) key curb {
      name = desk.town.street(curb)
      width = name_width(name)

      // On a blocked street, a plate moves along to clear the roadblock.
      is_moved = has_plates and desk.notes.closure(curb.block) is not none
      along = if is_moved { 36.0 + width / 2.0 } else { min(desk.town.length(curb) / 2.0, 80.0) }
      pose = desk.town.pose(curb, along)

      // A name is turned over if it would be upside down.
      degrees = (pose.degrees() + 100.0).floor_mod(180.0) - 100.0
      <g transform="translate({pose.at.x} {pose.at.y}) rotate({degrees})">
        if has_plates {
          <rect x={-width / 2.0 - 3.0} y="-7.5" width={width + 6.0} height="15" rx="3"/>
          <text textLength={width} lengthAdjust="spacingAndGlyphs">{name}</text>
        } else {
          <text>{name}</text>
        }
      </g>
    }
  </g>
}

// A view can't measure text, so this guesses how wide a name is. The name is then stretched to just
// that, so it fits its plate in any font.
fn name_width(name: Str) -> F64 {
  narrow_count = name.bytes.count(it => narrow_letters.has(it))
  letter_width * F64(name.char_count()) - narrow_saving * F64(narrow_count)
}

// Each street is named on its first block, and on its third if it's long.
fn named_curbs(town: Town) -> List<Curb> {
  town.curbs().filter(curb => {
    earlier = town.blocks[..curb.block].count(block => block.street == town.street(curb))
    curb.is_forward and earlier is 0 | 2
  })
}
