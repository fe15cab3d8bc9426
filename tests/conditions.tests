import ./helpers { repeat, solo, started, together }
import ./room { Room, Script, Story, play_in, say, until }

test "a branch sees the actions before it, and doesn't end the turn" {
  check = Script().if_else(:is_zero, say("zero"), say("more")).if_then(:at_least(1), say("one"))
  var stage = solo(check.act("rise").then(check)), room = Room {}
  expect play_in(edit stage, edit room, 2) == "zero rise more one|"
}

test "a condition is asked of the actor that runs the script" {
  var story = Story()
  cat = story.add_character("Cat")
  script = Script().if_else(:is_clone, say("clone"), say("original").clone_myself())
  _ = story.add_script(cat, "original", :started, script)
  _ = story.add_script(cat, "clone", :cloned, script)
  var stage = started(story), room = Room {}
  expect play_in(edit stage, edit room, 3) == "original +1|clone1|"
}

test "repeat_until asks before each pass" {
  climb = until(:at_least(2), say("rise"))
  var stage = solo(climb.then(climb).act("done")), room = Room {}
  expect play_in(edit stage, edit room, 4) == "rise|rise|done|"
}

test "wait_until only ends the turn if the answer is no" {
  waiter = Script().wait_until(:is_zero).act("a").wait_until(:at_least(2)).act("b")
  var stage = together([waiter, Script().forever(say("rise"))]), room = Room {}
  expect play_in(edit stage, edit room, 4) == "a rise|rise|b rise|rise"
}

test "scripts can share something without a lock, since nobody cuts in on a turn" {
  borrow = Script().wait_until(:is_zero).act("rise").wait(1).act("fall")
  var stage = together([borrow, borrow, borrow]), room = Room {}
  expect play_in(edit stage, edit room, 5) == "rise|fall rise|fall rise|fall|"
}

test "loops inside the two arms of a branch keep their counts" {
  arms = Script().if_else(:is_zero, repeat(2, say("a")), repeat(1, say("b")))
  var stage = solo(repeat(2, arms.act("rise"))), room = Room {}
  expect play_in(edit stage, edit room, 7) == "a|a|rise|b|rise||"
}
