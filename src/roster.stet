// Who belongs to the club, by the operator's setting MEMBERS. It isn't stored.
import settings
import system
import unicode
import server/account

// With no list, anyone belongs.
pub type Roster { keys: Set<Text>? = none }

pub fn Roster.anyone() -> Roster { Roster {} }

pub fn Roster.parse(list: Str) -> Roster {
  if unicode.trim(list).is_empty() {
    fail settings.invalid("MEMBERS", "it's empty. To let anyone join, leave it unset")
  }

  var keys = Set<Text>()
  for entry in list.split(',') {
    address = unicode.trim(entry)
    if not account.is_email(address) {
      fail settings.invalid("MEMBERS", "the entry {address} isn't an email address")
    }

    keys.add(key_of(address))
  }

  Roster { keys }
}

// The settings library takes an empty variable for an unset one, which would let anyone in.
pub fn from_settings() -> Roster { Roster.parse(Env.get("MEMBERS") else return Roster.anyone()) }

pub fn Roster.lists(self, address: Str) -> Bool {
  keys = @keys else return true
  keys.has(key_of(address))
}

// Logging in ignores case, in any script, and the spaces around an address.
fn key_of(address: Str) -> Text { unicode.fold_simple(unicode.trim(address)) }
