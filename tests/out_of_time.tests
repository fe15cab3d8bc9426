// How a script is explained once a pass limit or its share has ended its turn.

import turns { PassLimits }
import ./helpers { at_once, out_of_time, started, text, texts }
import ./room { Script, Stage, Story, runs_in_frame, say, until }

// Adds Cat's "spin", which runs the body all at once.
fn spinner(edit story: Story, trigger: turns.Trigger, take body: Script) -> turns.ScriptId {
  story.add_script(story.add_character("Cat"), "spin", trigger, at_once(body))
}

test "a runaway is listed until its next turn" {
  var story = Story()
  _ = spinner(
    edit story,
    :started,
    Script().forever(say("move").if_then(:is_key_down, Script().wait(3))),
  )
  var stage = started(story)
  expect runs_in_frame(edit stage) == [("Cat", "move", 250_000)]
  expect texts(stage) == [`Cat's "spin" ` + out_of_time]
  expect runs_in_frame(edit stage, is_key_down: true) == [("Cat", "move", 1)]
  expect texts(stage) == [`Cat's "spin" is waiting for 2 more frames.`]
}

test "a pass that always ends the turn isn't running out of time, even with no share left" {
  var story = Story()
  spin = spinner(edit story, :started, Script().forever(say("move")))
  var stage =
    started(story, limits: each(PassLimits {}, PassLimits { allowance: 0, least_share: 0 }))
  expect runs_in_frame(edit stage) == [("Cat", "move", 1)]
  expect texts(stage).is_empty()
  expect text(stage, spin.character.original(), spin)
    == `Cat's "spin" takes a turn in the next frame.`
}

test "a runaway isn't listed after a restart or a stop, and its restarts are told as usual" {
  var story = Story()
  go = story.message("go")
  spin = spinner(edit story, :heard(go), until(:is_key_down, say("move")))
  var stage = Stage(story)
  stage.broadcast(go)
  _ = runs_in_frame(edit stage)
  expect texts(stage) == [`Cat's "spin" ` + out_of_time]
  stage.broadcast(go)
  expect texts(stage).is_empty()
  _ = runs_in_frame(edit stage)
  expect texts(stage) == [
    `Cat's "spin" ran out of time in an all-at-once loop, and goes on in the next frame. It has `
      + `started over 1 time without finishing, because each "go" sends it back to the top. The `
      + `last one came from outside the story.`,
  ]

  stage.stop_all()
  expect text(stage, spin.character.original(), spin) == `Cat's "spin" was stopped.`
  expect texts(stage).is_empty() and not stage.is_running()
}

test "a broadcaster that waits for a runaway has its usual words" {
  var story = Story()
  go = story.message("go")
  _ = spinner(edit story, :heard(go), until(:is_key_down, say("move")))
  _ = story.add_script(
    story.add_character("Dog"),
    "lead",
    :started,
    Script().broadcast_and_wait(go),
  )
  var stage = started(story)
  for _ in 0..2 { _ = runs_in_frame(edit stage) }
  expect texts(stage) == [
    `Cat's "spin" ` + out_of_time,
    `Dog's "lead" broadcast "go" and is waiting for Cat's "spin" to finish.`,
  ]
}
