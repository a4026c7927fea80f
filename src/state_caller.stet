// What's known about the member who is making a change. Both the changes and the rules ask this.
part of state

fn has_left(tx: Tx) -> Bool { tx.members.get(tx.user_id) is none }

// Whether the member who is making the change may book.
fn is_listed(tx: Tx) -> Bool { settings.Given<Roster>.get().lists(caller_address(tx)) }

fn is_keeper(tx: Tx) -> Bool { settings.Given<Roster>.get().has_keeper(caller_address(tx)) }

// The caller's login key, which is the same for every account that their address has had.
fn caller_key(tx: Tx) -> Text { roster.login_key(caller_address(tx)) }

// It's empty if the change isn't a member's, and no list has the empty address.
fn caller_address(tx: Tx) -> Text { tx.members.get(tx.user_id)?.name else "" }
