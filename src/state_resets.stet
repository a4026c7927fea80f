// Spaces out the emails that let a member reset their password.
part of state

const time_between_resets = 10m

pub fn State.was_sent_reset_lately(self, member_id: Str, now: Moment) -> Bool {
  @resets_sent.get(member_id) is some(sent) and now - time_between_resets < sent <= now
}

pub fn State.note_reset_sent(edit self, member_id: Str, now: Moment) {
  @resets_sent.put(member_id, now)
}
