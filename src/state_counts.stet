// The limit on how many bookings and reports an address may make in a day. A count is kept under
// the address's `roster.login_key`, so it outlasts an account, and covers every spelling.
part of state

// Canceling a booking doesn't undo its pushes or its emails, so this counts canceled ones too. It
// lets a member make all the bookings that they may have, cancel them, and make them again. A
// report can push bookings too, and counts as one.
const max_made_per_day = 200

// How long each one counts for. The rules and the claims give this again, so as to check it.
const count_window = 24h

// When an address made each of its latest bookings and reports, under any account.
data Made { times: List<Moment> }

data MadeIndexes { expiry: store.Due }

MadeIndexes is store.Indexes<Text, Made> {
  fn add_keys(edit self, _login_key: Text, made: Made) {
    @expiry.add(made.times.max().map(latest => latest + count_window))
  }
}

// When each booking or report that counts at `now` was made.
fn State.made_lately(self, login_key: Str, now: Moment) -> List<Moment> {
  made = @made_by_login.get(login_key) else return []
  made.times.filter(time => now - count_window < time <= now)
}

// Counts one more booking or report, or refuses it if the limit has been reached.
fn State.add_to_count(edit self, login_key: Str, now: saved_state.ChangeTime) {
  claim succeeds == (old self).has_allowance(login_key, now)
  claim if succeeds { @has_counted(old self, login_key, now) }

  times = @made_lately(login_key, now)
  if times.size >= max_made_per_day {
    fail error.new(
      429,
      "you've made {max_made_per_day} bookings and reports in the last 24 hours",
      code: "too_many_today",
    )
  }

  @made_by_login.put(login_key, Made { times: times + [now] })
}

// ## Forgetting

pub fn State.count_expiries(self) -> store.Times<Text> { @made_by_login.times(it => it.expiry) }

// An address isn't kept for longer than its count matters, since its owner may have left.
pub fn State.forget_count(edit self, edit tx: Tx, login_key: Str) {
  if @made_lately(login_key, tx.now).is_empty() { @made_by_login.remove(login_key) }
}

// ## Upgrading

pub fn State.has_old_counts(self) -> Bool { @made_by_account.size() > 0 }

// Older builds counted by the account. One that has since been removed has no address to go to.
pub fn State.carry_over_counts(edit self, edit tx: Tx) {
  for (member_id, made) in @made_by_account.all().to_list() {
    login_key = roster.login_key(tx.members.get(member_id)?.name else continue)
    @made_by_login.put(login_key, Made { times: @made_lately(login_key, tx.now) + made.times })
  }

  @made_by_account.clear()
}
