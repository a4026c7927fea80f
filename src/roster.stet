// Who belongs to the club, by the operator's setting MEMBERS. It isn't stored.
import error
import settings
import system
import unicode
import server/account

// With no list, anyone belongs.
pub type Roster { keys: Set<Text>? = none }

pub fn Roster.anyone() -> Roster { Roster {} }

pub fn Roster.parse(list: Str) -> Roster {
  if unicode.trim(list).is_empty() {
    fail settings.invalid("MEMBERS", "it's empty. To let anyone join, leave it unset")
  }

  var keys = Set<Text>()
  for entry in list.split(',') {
    address = unicode.trim(entry)
    if not account.is_email(address) {
      fail settings.invalid("MEMBERS", "the entry {address} isn't an email address")
    }

    keys.add(key_of(address))
  }

  Roster { keys }
}

// The settings library takes an empty variable for an unset one, which would let anyone in.
pub fn from_settings() -> Roster { Roster.parse(Env.get("MEMBERS") else return Roster.anyone()) }

pub fn Roster.lists(self, address: Str) -> Bool {
  keys = @keys else return true
  keys.has(key_of(address))
}

pub fn not_listed() -> error.Error {
  error.forbidden("your address isn't on the club's list of members", code: "not_listed")
}

// Such as the long s and the Kelvin sign. Case folding or normalizing would make them ASCII.
const lookalikes = ['\u{17f}', '\u{37e}', '\u{1fef}', '\u{212a}']

// Logging in ignores the spaces around an address, its case, and how its accents are encoded. But
// an address with a lookalike is another account, so it mustn't pass for one that's listed.
fn key_of(address: Str) -> Text {
  var marked = ""
  for c in unicode.trim(address).chars {
    if lookalikes.has(c) { marked.add("<{Int(c)}>") } else { marked.push_char(c) }
  }

  unicode.nfc(unicode.fold_simple(unicode.nfc(marked)))
}
