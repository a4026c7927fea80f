import ./samples { at }

test "an email gives the old and new times in the darkroom's zone" {
  berlin = tzdata.load("Europe/Berlin") else panic("that's a zone")
  move = Move {
    old_start: at(1_320),
    start: at(1_380),
    end: at(1_425),
    development_seconds: 495,
    mixing_start: at(1_200),
    mixing_end: at(1_260),
  }

  expect move_email_body([move], berlin).contains("""
    Your booking for Thu 1 Jan 1970 23:00 CET has moved.
      Starts: Fri 2 Jan 1970 00:00 CET
      Ends: Fri 2 Jan 1970 00:45 CET
      Development time: 8 min 15 s
      Its bath is mixed from Thu 1 Jan 1970 21:00 CET to Thu 1 Jan 1970 22:00 CET.
    """)
}
