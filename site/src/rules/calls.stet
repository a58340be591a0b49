// The residents' calls, and the addresses that are typed to log them.
import json { Json }
import unicode
import ./town { Address, Town }

// A resident says that the truck never came. The name and the words may be empty.
pub data Call { address: Address, name: Text, words: Text }
pub Call is Json

// What the supervisor has done about a call. One that has no decision is open.
pub type Decision = closed(note: Text) | promised
pub Decision is Json

pub fn find_address(town: Town, typed: Str) -> Address? {
  wanted = tidy(typed)
  town.all_addresses().first_where(it => tidy(town.name(it)) == wanted)
}

// The addresses that have the typed text in them, street by street and in order of number.
pub fn suggestions(town: Town, typed: Str) -> List<Address> {
  wanted = tidy(typed)
  if wanted.is_empty() { return [] }
  town.all_addresses()
    .filter(it => tidy(town.name(it)).contains(wanted))
    .sorted_by(it => (town.street(it.curb), town.home(it).number))
}

// Capitals and extra spaces don't matter. `nfkc` makes a pasted no-break space an ordinary one.
fn tidy(text: Str) -> Text {
  unicode.name_key(unicode.nfkc(text)).words().list().join(" ")
}
