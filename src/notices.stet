// Decides who has to be told that their bookings moved. booking_mail.stet sends the emails.
import json { Json }
import server/jobs
import server/saved_state { Tx }
import ./plan { Placement }

// A booking's new times, and those of the mixing that pushed it.
pub data Move {
  old_start: Moment,
  start: Moment,
  end: Moment,
  development_seconds: Int,
  mixing_start: Moment,
  mixing_end: Moment,
}

// One email. It holds the times as they were after its change, so every attempt says the same.
pub data Notice { member_id: Text, moves: List<Move> }
pub Notice is Json { is_saved = true }

pub data MoveOutbox {}

pub MoveOutbox is jobs.Queue {
  name = "notices"
  Value = Notice
}

// Call this in the change that saves the placements, so that neither is saved without the other.
pub fn queue(edit tx: Tx, placements: [Placement]) {
  // Each email is right for its member, nobody gets two, and everyone whose booking moved gets one.
  claim before post(_, notice) { is_true_to(notice, placements) }
  claim before post(_, notice) { not is_posted_to(notice.member_id) }
  claim every placement in placements {
    if placement.session.booking.start != placement.old_start {
      is_posted_to(placement.session.booking.member_id)
    }
  }

  notices = notices_for(placements)
  for done, notice in notices {
    invariant every i in 0..notices.size { is_posted_to(notices[i].member_id) == (i < done) }

    post(edit tx, notice)
  }
}

// A claim can't read the value that's given to `add`, so the claims about emails name this call.
fn post(edit tx: Tx, notice: Notice) {
  claim jobs.Queue.add<MoveOutbox>.calls.size == 1

  MoveOutbox {}.add(edit tx, notice.member_id, notice)
}

pub spec fn is_posted_to(member_id: Str) -> Bool {
  any post(_, notice) returned _ { notice.member_id == member_id }
}

// Whether `move` gives the times of `placement`. It doesn't use `move_of`, which it checks.
spec fn tells_of(move: Move, placement: Placement) -> Bool {
  booking = placement.session.booking
  (move.old_start, move.start) == (placement.old_start, booking.start)
    and move.end == booking.start + booking.minutes * 1m
    and move.development_seconds == placement.session.development_seconds
    and (move.mixing_start, move.mixing_end) == (placement.mixing.start, placement.mixing.end)
}

// Whether `notice` tells of just its member's moved bookings, in order, and there's at least one.
pub spec fn is_true_to(notice: Notice, placements: [Placement]) -> Bool {
  moved = placements
    .filter(each => each.session.booking.start != each.old_start)
    .filter(each => each.session.booking.member_id == notice.member_id)
  notice.moves.size == moved.size > 0
    and every i in 0..moved.size { tells_of(notice.moves[i], moved[i]) }
}

fn notices_for(placements: [Placement]) -> List<Notice> {
  // Everyone whose booking moved gets a notice, and nobody gets two.
  claim every placement in placements {
    if placement.session.booking.start != placement.old_start {
      result.any(notice => notice.member_id == placement.session.booking.member_id)
    }
  }

  claim every i in 0..result.size {
    every j in 0..i { result[i].member_id != result[j].member_id }
  }

  claim every notice in result { is_true_to(notice, placements) }

  placements
    .filter(placement => placement.has_moved())
    .group_by(placement => placement.session.booking.member_id)
    .map((member_id, moved) => Notice { member_id, moves: moved.map(move_of) })
}

fn move_of(placement: Placement) -> Move {
  Move {
    old_start: placement.old_start,
    start: placement.session.booking.start,
    end: placement.session.booking.end(),
    development_seconds: placement.session.development_seconds,
    mixing_start: placement.mixing.start,
    mixing_end: placement.mixing.end,
  }
}
