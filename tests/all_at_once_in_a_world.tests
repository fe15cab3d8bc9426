// Loops in an all-at-once block that the world ends, well within the turn's limits.

import turns { Actor, Event, World }
import ./helpers { at_once, repeat, solo, words_for }
import ./room { Condition, Room, Script, play_in, say }

// A world's `holds` can't change it, so a port is how a test counts the times that it's asked.
port Asked {
  about(condition: Condition)
}

type Unheeded {}

Unheeded is Asked {
  fn about(self, _condition: Condition) {}
}

// It answers no questions, so its scripts have a type of their own.
type WatchedRoom { room: Room = Room {} }
type WatchedScript = turns.Script<Text, Condition>

WatchedRoom is World<Text, Condition> {
  fn apply(edit self, event: Event<Text>) { @room.apply(event) }
  fn holds(self, actor: Actor, condition: Condition) -> Bool {
    Asked.about(condition)
    @room.holds(actor, condition)
  }
}

test "a loop until the world says so is done in one turn" with Asked = Unheeded {} {
  climb = WatchedScript().repeat_until(:at_least(5), WatchedScript().act("rise"))
  var stage = solo(at_once(climb).act("hop")), room = WatchedRoom {}
  expect words_for(stage.play_frame_in(edit room)) == "rise rise rise rise rise hop"
  expect Asked.about.calls.size == 6
}

test "an inner loop asks for its count on each pass of the outer one" {
  spins = repeat(2, Script().repeat_asked(:next_number, say("spin")))
  var stage = solo(at_once(spins).act("hop")), room = Room { numbers: [3, 0] }
  expect play_in(edit stage, edit room, 1) == "spin spin spin hop"
  expect room.numbers.is_empty()
}

test "a forever loop that stops its own script is done in one turn" {
  climb = Script().forever(say("rise").if_then(:at_least(3), Script().stop_this_script()))
  var stage = solo(at_once(climb)), room = Room {}
  expect play_in(edit stage, edit room, 1) == "rise rise rise" and not stage.is_running()
}
