// Decides who has to be told that their bookings moved. notice_mail.stet sends the emails.
import json { Json }
import server/jobs
import server/saved_state { Tx }
import ./plan { Placement }

// A booking's new times, and those of the mixing that pushed it.
pub data Move {
  old_start: Moment,
  start: Moment,
  end: Moment,
  development_seconds: Int,
  mixing_start: Moment,
  mixing_end: Moment,
}

// One email. It holds the times as they were after its change, so every attempt says the same.
pub data Notice { member_id: Text, moves: List<Move> }
pub Notice is Json { is_saved = true }

pub data Outbox {}

pub Outbox is jobs.Queue {
  name = "notices"
  Value = Notice
}

// Call this in the change that saves the placements, so that neither is saved without the other.
pub fn queue(edit tx: Tx, placements: [Placement]) {
  for notice in take notices_for(placements) { Outbox {}.add(edit tx, notice.member_id, notice) }
}

spec fn moved_placements_of(member_id: Str, placements: [Placement]) -> [Placement] {
  placements
    .filter(each => each.session.booking.start != each.old_start)
    .filter(each => each.session.booking.member_id == member_id)
}

fn notices_for(placements: [Placement]) -> List<Notice> {
  // Everyone whose booking moved gets a notice, and nobody gets two.
  claim every placement in placements {
    if placement.session.booking.start != placement.old_start {
      result.any(notice => notice.member_id == placement.session.booking.member_id)
    }
  }

  claim every i in 0..result.size {
    every j in 0..i { result[i].member_id != result[j].member_id }
  }

  // A notice lists just that member's moves, and there's at least one.
  claim every notice in result {
    notice.moves.size > 0
      and notice.moves == moved_placements_of(notice.member_id, placements).map(move_of)
  }

  placements
    .filter(placement => placement.has_moved())
    .group_by(placement => placement.session.booking.member_id)
    .map((member_id, moved) => Notice { member_id, moves: moved.map(move_of) })
}

fn move_of(placement: Placement) -> Move {
  Move {
    old_start: placement.old_start,
    start: placement.session.booking.start,
    end: placement.session.booking.end(),
    development_seconds: placement.session.development_seconds,
    mixing_start: placement.mixing.start,
    mixing_end: placement.mixing.end,
  }
}
