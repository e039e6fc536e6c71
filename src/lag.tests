const idle = Lag { mail_size: 0, was_held: false, has_lost_mail: false, has_reply: false }

test pace_of {
  0s, 0s     => :prompt
  1999ms, 0s => :prompt
  999ms, 1s  => :prompt
  1s, 1s     => :slow
  0s, 1h     => :slow
  2s, 0s     => :stalled
}

test "a client is behind once over 64 KiB is waiting, however well it reads" {
  pace = each(Pace.all)
  expect Lag { ..idle, mail_size: 65_536 }.standing(pace) is :keeping_up
  expect Lag { ..idle, mail_size: 65_537, has_reply: each(false, true) }.standing(pace) is :behind
}

test "mail that was held back only counts against a client that's slow to read it" {
  held = Lag { ..idle, mail_size: 65_537, was_held: true, has_reply: each(false, true) }
  expect held.standing(:prompt) is :catching_up
  expect held.standing(:slow) is :behind and held.standing(:stalled) is :behind
}

test "a reply only counts against a client that has stalled" {
  replying = Lag { ..idle, mail_size: each(0, 65_536), was_held: true, has_reply: true }
  expect replying.standing(:prompt) is :reading_reply and replying.standing(:slow) is :reading_reply
  expect replying.standing(:stalled) is :behind
}

test "a client that has lost mail is behind for as long as anything is kept for it" {
  lost = Lag { ..idle, has_lost_mail: true, was_held: each(false, true) }
  pace = each(Pace.all)
  expect Lag { ..lost, mail_size: 1 }.standing(pace) is :behind
  expect Lag { ..lost, has_reply: true }.standing(pace) is :behind
  expect lost.standing(pace) is :keeping_up
}
