// A broadcaster is told when later broadcasts of its message keep starting the listeners again.

import turns
import ./helpers { Script, Story, play, say, started, text, texts }

type Light = lit | dark
type Lamp { light: Light }

Light is Shown {
  fn text(self) -> Text { "it's {@name}" }
}

Lamp is turns.World<Text, Light> {
  fn apply(edit self, _event: turns.Event<Text>) {}
  fn holds(self, _actor: turns.Actor, condition: Light) -> Bool { condition == @light }
}

type LampScript = turns.Script<Text, Light>

test "a broadcaster whose listeners take turns at being slow is told of the later broadcasts" {
  var story = turns.Story<Text, Light>.new(), lamp = Lamp { light: :dark }
  go = story.message("go")
  cat = story.add_character("Cat")
  dog = story.add_character("Dog")
  lead = story.add_script(cat, "lead", :started, LampScript().broadcast_and_wait(go).act("done"))
  _ = story.add_script(dog, "day", :heard(go), LampScript().wait_until(:lit))
  _ = story.add_script(dog, "night", :heard(go), LampScript().wait_until(:dark))
  var stage = turns.Stage.new(story)
  stage.start()
  for _ in 0..2 { expect stage.play_frame_in(edit lamp).is_empty() }

  lamp.light = :lit
  stage.broadcast(go)
  expect stage.play_frame_in(edit lamp).is_empty()
  expect stage.explain(cat.original(), lead)?.text
    == `Cat's "lead" broadcast "go" and is waiting for Dog's "night" to finish.`

  lamp.light = :dark
  stage.broadcast(go)
  expect stage.play_frame_in(edit lamp).is_empty()
  expect stage.explain(cat.original(), lead)?.text
    == `Cat's "lead" broadcast "go" and is waiting for Dog's "day" to finish. While it has been `
      + `waiting, "go" has arrived 2 more times and started the listeners again. The last one came `
      + `from outside the story.`

  lamp.light = :lit
  expect stage.play_frame_in(edit lamp).is_empty()
  expect stage.play_frame_in(edit lamp) == [:acted(cat.original(), "done")]
}

test "a round's broadcasts are one arrival, and the broadcaster is told who sent the last" {
  var story = Story()
  go = story.message("go")
  cat = story.add_character("Cat")
  lead = story.add_script(cat, "lead", :started, Script().broadcast_and_wait(go).act("done"))
  _ = story.add_script(story.add_character("Dog"), "obey", :heard(go), Script().wait(5))
  nag = Script().forever(Script().broadcast(go).broadcast(go))
  _ = story.add_script(story.add_character("Bird"), "nag", :started, nag)
  var stage = started(story)
  expect play(edit stage, 4) == "|||"
  expect text(stage, cat.original(), lead)
    == `Cat's "lead" broadcast "go" and is waiting for Dog's "obey" (which has started over `
      + `3 times) to finish. While it has been waiting, "go" has arrived 3 more times and started `
      + `the listeners again. The last one came from Bird's "nag".`
}

test "each broadcast from outside is an arrival, and is told after the broadcaster's own restarts" {
  var story = Story()
  key = story.message("key")
  go = story.message("go")
  cat = story.add_character("Cat")
  _ = story.add_script(cat, "lead", :heard(key), Script().broadcast_and_wait(go))
  _ = story.add_script(story.add_character("Dog"), "obey", :heard(go), say("hop"))
  var stage = started(story)
  for _ in 0..2 {
    stage.broadcast(key)
    _ = play(edit stage, 1)
  }

  for _ in 0..2 { stage.broadcast(go) }
  expect texts(stage) == [
    `Cat's "lead" broadcast "go" and is waiting for Dog's "obey" to finish. It has started over `
      + `1 time without finishing, because each "key" sends it back to the top. The last one came `
      + `from outside the story. While it has been waiting, "go" has arrived 2 more times and `
      + `started the listeners again. The last one came from outside the story.`,
  ]
}

test "a broadcaster whose listeners have finished isn't told of later broadcasts" {
  var story = Story()
  go = story.message("go")
  cat = story.add_character("Cat")
  lead = story.add_script(cat, "lead", :started, Script().broadcast_and_wait(go))
  _ = story.add_script(cat, "hop", :heard(go), say("hop"))
  var stage = started(story)
  expect play(edit stage, 2) == "|hop"
  for _ in 0..3 { stage.broadcast(go) }
  expect text(stage, cat.original(), lead) == `Cat's "lead" takes a turn in the next frame.`
}
