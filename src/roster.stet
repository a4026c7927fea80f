// Who belongs to the club and who keeps the tank, by the operator's settings MEMBERS and KEEPERS.
// They aren't stored.
import error
import settings
import smtp
import system
import unicode
import server/account

// With no list of members, anyone belongs.
pub type Roster { keys: Set<Key>? = none, keeper_keys: Set<Key> = Set() }

// What an address shares with an entry that it matches. Logging in takes φως.com and φωσ.com for
// one domain, but they may have different owners.
data Key { login: Text, mail_domain: Text }

pub fn Roster.anyone() -> Roster { Roster {} }

pub fn Roster.parse(list: Str) -> Roster {
  if unicode.trim(list).is_empty() {
    fail settings.invalid("MEMBERS", "it's empty. To let anyone join, leave it unset")
  }

  Roster { keys: Set.of(addresses_in("MEMBERS", list).map(address => key_of(address))) }
}

pub fn Roster.with_keepers(self, list: Str) -> Roster {
  if unicode.trim(list).is_empty() {
    fail settings.invalid("KEEPERS", "it's empty. To have no keepers, leave it unset")
  }

  keepers = addresses_in("KEEPERS", list)
  if keepers.first_where(address => not @lists(address)) is some(stranger) {
    fail settings.invalid("KEEPERS", "{stranger} isn't in MEMBERS")
  }

  Roster { ..self, keeper_keys: Set.of(keepers.map(address => key_of(address))) }
}

fn addresses_in(setting: Literal, list: Str) -> List<Text> {
  list.split(',').map(entry => {
    address = unicode.trim(entry)
    if not account.is_email(address) {
      fail settings.invalid(setting, "the entry {address} isn't an email address")
    }

    copy address
  })
}

// The settings library takes an empty variable for an unset one, which would let anyone in.
pub fn from_settings() -> Roster {
  roster = if Env.get("MEMBERS") is some(list) { Roster.parse(list) } else { Roster.anyone() }
  roster.with_keepers(Env.get("KEEPERS") else return roster)
}

pub fn Roster.lists(self, address: Str) -> Bool {
  keys = @keys else return true
  keys.has(key_of(address))
}

pub fn Roster.has_keeper(self, address: Str) -> Bool { @keeper_keys.has(key_of(address)) }

pub fn not_listed() -> error.Error {
  error.forbidden("your address isn't on the club's list of members", code: "not_listed")
}

fn key_of(address: Str) -> Key {
  Key { login: login_key(address), mail_domain: mail_domain(address) }
}

// Where the address's email goes. A domain that has no ASCII form is sent as it's spelled.
fn mail_domain(address: Str) -> Text {
  domain = unicode.trim(address).cut('@').1 else ""

  // The library only converts the domain after a name that's ASCII.
  plain = "x@{domain}"
  converted = smtp.Address.parse_international(plain)?.with_ascii_domain()
  (converted?.as_str() else plain)[2..].lower_ascii()
}

// Such as the long s and the Kelvin sign. Case folding or normalizing would make them ASCII.
const lookalikes = ['\u{17f}', '\u{37e}', '\u{1fef}', '\u{212a}']

// Logging in ignores the spaces around an address, its case, and how its accents are encoded. But
// an address with a lookalike is another account, so it mustn't pass for one that's listed.
pub fn login_key(address: Str) -> Text {
  var marked = ""
  for c in unicode.trim(address).chars {
    if lookalikes.has(c) { marked.add("<{Int(c)}>") } else { marked.push_char(c) }
  }

  unicode.nfc(unicode.fold_simple(unicode.nfc(marked)))
}
