import server/members
import server/saved_state
import ./state { database }

test "every character is matched as the accounts match it" {
  set_time_limit(120s)
  var wrong = List<Text>()
  for code in 0x41..0x30000 {
    address = "x{Char.of(u32(code)) else continue}@example.com"
    decomposed = unicode.nfd(address)
    variants = [unicode.fold_simple(address), decomposed, unicode.fold_full(decomposed)]
    if variants.all(variant => variant == address) or not account.is_email(address) { continue }

    var tx = saved_state.fake_tx("", Moment.epoch())
    _ = members.add_account(edit tx, address, members.no_password(), database)
    for variant in variants {
      is_same = tx.members.any_by_name(variant) is not none
      if Roster.parse(address).lists(variant) != is_same {
        wrong.push("{code.hex(4)} {variant} {is_same}")
      }
    }
  }

  expect wrong == []
}
