import ./helpers { cast, solo, started, together }
import ./room { Room, Script, Story, play_in }

test "the world is asked once for each count and length, and an answer below 0 counts as 0" {
  script = Script()
    .repeat_asked(:next_number, Script().act("step"))
    .wait_asked(:next_number)
    .repeat_asked(:next_number, Script().act("spin"))
    .timed_activity_asked("say", "say", :next_number)
    .act("hop")

  var stage = solo(script), room = Room { numbers: [2, 3, -1, -5] }
  expect play_in(edit stage, edit room, 7) == "step|step||||(say#1:1|say#1) hop"
  expect room.numbers.is_empty() and not stage.is_running()
}

test "an inner loop asks again each time that it begins" {
  inner = Script().repeat_asked(:next_number, Script().act("a")).act("b")
  var stage = solo(Script().repeat_asked(:next_number, inner))
  var room = Room { numbers: [3, 2, 0, 1] }
  expect play_in(edit stage, edit room, 7) == "a|a|b|b|a|b|"
  expect room.numbers.is_empty() and not stage.is_running()
}

test "a length is asked for after the wait in line, once the world has had the earlier events" {
  var story = Story()
  talk = Script().act("ahem").timed_activity_asked("say", "say", :events_so_far, story.line("box"))
  for _ in 0..2 { cast(edit story, :started, talk) }
  var stage = started(story), room = Room {}
  expect play_in(edit stage, edit room, 3) == "ahem (say#1:1 ahem|say#1)|(say#2:4"
}

test "any answer is safe, however large or small" {
  scripts = [
    Script().wait_asked(:next_number),
    Script().repeat_asked(:next_number, Script()),
    Script().timed_activity_asked("say", "say", :next_number),
  ]

  answer = each(Int.min_value(), Int.max_value())
  var stage = together(scripts), room = Room { numbers: List.filled(3, answer) }
  frames = play_in(edit stage, edit room, 2)
  expect frames == if answer < 0 { "(say#1:1|say#1)" } else { "(say#1:{Size.largest()}|" }
  expect stage.is_running() == (answer > 0)
}
