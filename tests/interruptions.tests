// A listener that `stop_other_scripts` stops has started over, if its message comes straight back.

import turns
import ./helpers { Script, Stage, Story, play, say, started, text, texts }

test "a held key that stops a walk and starts it again is explained" {
  var story = Story()
  key = story.message("key")
  walk = story.message("walk")
  cat = story.add_character("Cat")
  _ = story.add_script(cat, "press", :heard(key), Script().stop_other_scripts().broadcast(walk))
  _ = story.add_script(cat, "steps", :heard(walk), Script().repeat(10, say("step")))
  var stage = started(story)
  for _ in 0..4 {
    stage.broadcast(key)
    expect play(edit stage, 1) == ""
  }

  expect stage.explanations().map(explanation => explanation.restarts) == [3]
  expect texts(stage) == [
    `Cat's "steps" takes a turn in the next frame. It has started over 3 times without finishing, `
      + `because each "walk" sends it back to the top. The last one came from Cat's "press".`,
  ]
}

type Walk { stage: Stage, key: turns.Message, walk: turns.Message, steps: turns.ScriptId }

// Cat's "steps" has taken one step, and "press" has just had its turn.
fn Walk.after(take press: Script) -> Walk {
  var story = Story()
  key = story.message("key")
  walk = story.message("walk")
  cat = story.add_character("Cat")
  _ = story.add_script(cat, "press", :heard(key), press)
  steps = story.add_script(cat, "steps", :heard(walk), Script().repeat(10, say("step")))
  var stage = started(story)
  stage.broadcast(walk)
  expect play(edit stage, 1) == "step"
  stage.broadcast(key)
  expect play(edit stage, 1) == ""
  Walk { stage, key, walk, steps }
}

fn Walk.explain(self) -> turns.Explanation {
  @stage.explain(@steps.character.original(), @steps) else panic("Cat is on stage")
}

fn Walk.restarts_after_message(edit self) -> Int {
  @stage.broadcast(@walk)
  @explain().restarts
}

test "a stopped listener starts over once if its message comes from outside before the next frame" {
  var cat = Walk.after(Script().stop_other_scripts())
  expect cat.explain().status == :stopped and cat.explain().restarts == 0
  expect cat.explain().text == `Cat's "steps" was stopped.`
  cat.stage.broadcast(cat.key)
  for _ in 0..2 {
    expect cat.restarts_after_message() == 1
    expect cat.explain().text.ends_with("The last one came from outside the story.")
  }
}

test "a stopped listener starts from 0 after a frame, the stop sign or the green flag" {
  var cat = Walk.after(Script().stop_other_scripts())
  match each(0..3) {
    0 => _ = play(edit cat.stage, 1)
    1 => cat.stage.stop_all()
    else => cat.stage.start()
  }

  expect cat.restarts_after_message() == 0
}

test "a stopped listener starts from 0 after a stop_all block in the same turn" {
  var cat = Walk.after(Script().stop_other_scripts().stop_all())
  expect cat.restarts_after_message() == 0
}

test "a listener that was already stopped isn't stopped again" {
  var cat = Walk.after(Script().forever(Script().stop_other_scripts()))
  _ = play(edit cat.stage, 1)
  expect cat.restarts_after_message() == 0
}

test "a listener that stops itself starts from 0" {
  var story = Story()
  go = story.message("go")
  cat = story.add_character("Cat")
  echo = story.add_script(cat, "echo", :heard(go), Script().broadcast(go).stop_this_script())
  var stage = started(story)
  stage.broadcast(go)
  _ = play(edit stage, 3)
  expect text(stage, cat.original(), echo) == `Cat's "echo" takes a turn in the next frame.`
}

test "the stop still ends a listener for a broadcaster, though the listener starts over" {
  var story = Story()
  go = story.message("go")
  cat = story.add_character("Cat")
  dog = story.add_character("Dog")
  _ = story.add_script(cat, "lead", :started, Script().broadcast_and_wait(go).act("done"))
  dance = story.add_script(dog, "dance", :heard(go), Script().forever(say("hop")))
  _ = story.add_script(dog, "redo", :started, Script().wait(2).stop_other_scripts().broadcast(go))
  var stage = started(story)
  expect play(edit stage, 3) == "|hop|hop"
  expect stage.explain(dog.original(), dance)?.restarts == 1
  expect play(edit stage, 1) == "done hop"
}
