// A turn's loops end once it has made too many passes, even in an all-at-once block.

import turns { PassLimits }
import ./helpers { at_once, repeat, solo, together }
import ./room { Room, Script, play_in, say, until }

test "a loop that waits for a key holds nobody up, and goes on once the key is down" {
  idle = at_once(until(:is_key_down, Script()).repeat(2, say("hop")))
  var stage = together([idle, Script().forever(say("step"))]), room = Room {}
  expect play_in(edit stage, edit room, 2) == "step|step"
  room.is_key_down = true
  expect play_in(edit stage, edit room, 1) == "hop hop step"
}

test "unless the stage has other limits, an uncounted loop gets 250,000 passes in a turn" {
  var stage = solo(at_once(until(:at_least(250_002), say("rise"))).act("hop")), room = Room {}
  expect stage.play_frame_in(edit room).size == 250_000
  expect play_in(edit stage, edit room, 1) == "rise rise hop"
}

test "each turn counts its own passes towards the two limits" {
  spin = at_once(until(:is_key_down, say("a")))
  climb = at_once(until(:at_least(2), say("rise"))).act("hop")
  var stage = together([spin, climb], PassLimits { uncounted: 3 }), room = Room {}
  expect play_in(edit stage, edit room, 2) == "a a a rise rise hop|a a a"
}

test "an inner loop's passes count towards the limit, but only the uncounted loop ends the turn" {
  rows = at_once(until(:is_key_down, repeat(5, say("a")).act("b")))
  var stage = solo(rows, PassLimits { uncounted: 3 }), room = Room {}
  expect play_in(edit stage, edit room, 2) == "a a a a a b|a a a a a b"
}

test "a counted loop that reaches its limit goes on in the next frame, and loses no pass" {
  rows = at_once(repeat(2, repeat(3, say("a")).act("b"))).act("hop")
  var stage = solo(rows, PassLimits { any_loop: 3 }), room = Room {}
  expect play_in(edit stage, edit room, 3) == "a a a|b a a|a b hop"
}

test "a count that's as good as forever holds nobody up" {
  endless = each(
    repeat(1 << 56, Script()),
    Script().repeat_asked(:next_number, Script()),
    repeat(1_000_000, repeat(1_000_000, Script())),
  )

  var stage = together([at_once(endless).act("hop"), say("step")], PassLimits { any_loop: 1000 })
  var room = Room { numbers: [Int.max_value()] }
  expect play_in(edit stage, edit room, 2) == "step|" and stage.is_running()
}

test "however large its share, a counted loop gets 10,000,000 passes in a turn by default" {
  scripts = [
    at_once(repeat(9_999_999, Script())).act("early"),
    at_once(repeat(10_000_000, Script())).act("late"),
  ]

  // With the usual allowance, each turn would have had its share first.
  var stage = together(scripts, PassLimits { allowance: 1 << 56 }), room = Room {}
  expect play_in(edit stage, edit room, 2) == "early|late"
}

test "with a limit of 0 or 1, every pass ends the turn" {
  loops = at_once(repeat(2, say("a")).then(until(:at_least(2), say("rise")))).act("hop")
  var stage = solo(loops, PassLimits { any_loop: each(0, 1) }), room = Room {}
  expect play_in(edit stage, edit room, 5) == "a|a|rise|rise|hop"
}
