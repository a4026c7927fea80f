import smtp
import server/members
import server/saved_state
import ./state { database }

test "every character is matched as the accounts match it" {
  set_time_limit(120s)
  var wrong = List<Text>()
  for code in 0x41..0x30000 {
    address = "x{Char.of(u32(code)) else continue}@example.com"
    decomposed = unicode.nfd(address)
    variants = [unicode.fold_simple(address), decomposed, unicode.fold_full(decomposed)]
    if variants.all(variant => variant == address) or not account.is_email(address) { continue }

    var tx = saved_state.fake_tx("", Moment.epoch())
    _ = members.add_account(edit tx, address, members.no_password(), database)
    for variant in variants {
      is_same = tx.members.any_by_name(variant) is not none
      if Roster.parse(address).lists(variant) != is_same {
        wrong.push("{code.hex(4)} {variant} {is_same}")
      }
    }
  }

  expect wrong == []
}

// The domain that the mailer gives the relay, for an address that's ASCII before its @.
fn destination(address: Str) -> Text? {
  sent_to = try smtp.Address.parse_international(address)
  (try sent_to.with_ascii_domain().as_str().cut('@').1).lower_ascii()
}

test "whatever is in its domain, an address matches just when its account and its mail would" {
  set_time_limit(120s)
  var wrong = List<Text>()
  for code in 0x41..0x30000 {
    domain = "{Char.of(u32(code)) else continue}.com"
    variants = [unicode.fold_simple(domain), unicode.nfd(domain), unicode.fold_full(domain)]
    if variants.all(variant => variant == domain) or not account.is_email("x@{domain}") { continue }

    var tx = saved_state.fake_tx("", Moment.epoch())
    _ = members.add_account(edit tx, "x@{domain}", members.no_password(), database)
    for variant in variants {
      is_same = tx.members.any_by_name("x@{variant}") is not none
        and destination("x@{variant}") == destination("x@{domain}")

      // After a name that isn't ASCII, it's the relay that converts the domain.
      for name in ["x", "é"] {
        (entry, address) = ("{name}@{domain}", "{name}@{variant}")
        club = Roster.parse(entry).with_keepers(entry)
        if club.lists(address) != is_same or club.has_keeper(address) != is_same {
          wrong.push("{code.hex(4)} {address} {is_same}")
        }
      }
    }
  }

  expect wrong == []
}
