import turns
import ./helpers { Script, Stage, Story, play, say, started, text, texts }

test "a script is explained at each point of its life" {
  var story = Story()
  cat = story.add_character("Cat")
  nap = story.add_script(cat, "nap", :started, Script().wait(3))
  var stage = Stage(story)
  expect text(stage, cat.original(), nap) == `Cat's "nap" is waiting for the story to start.`
  stage.start()
  expect text(stage, cat.original(), nap) == `Cat's "nap" takes a turn in the next frame.`
  expect texts(stage).is_empty()
  _ = play(edit stage, 1)
  expect texts(stage) == [`Cat's "nap" is waiting for 2 more frames.`]
  _ = play(edit stage, 1)
  expect texts(stage) == [`Cat's "nap" is waiting for 1 more frame.`]
  _ = play(edit stage, 2)
  expect text(stage, cat.original(), nap) == `Cat's "nap" has finished.`
  stage.start()
  stage.stop_all()
  expect text(stage, cat.original(), nap) == `Cat's "nap" was stopped.`
}

test "a script that hasn't started says what would start it" {
  var story = Story()
  star = story.add_character("Star")
  spawn = story.add_script(star, "spawn", :started, Script().clone_myself())
  fall = story.add_script(star, "fall", :cloned, Script())
  glow = story.add_script(star, "glow", :heard(story.message("night")), Script())
  var stage = started(story)
  _ = play(edit stage, 1)
  clone = stage.actors()[1]
  expect text(stage, star.original(), fall) == `Star's "fall" only runs for clones.`
  expect text(stage, clone, spawn) == `Star clone 1's "spawn" only runs for the original.`
  expect text(stage, clone, glow) == `Star clone 1's "glow" is waiting to hear "night".`

  // Another clone takes this one's place in the pool.
  stage.start()
  _ = play(edit stage, 1)
  expect stage.actors().size == 2 and text(stage, clone, glow) == "gone"
}

test "a waiting broadcaster names the listeners that are left, and points out an endless one" {
  var story = Story()
  go = story.message("go")
  cat = story.add_character("Cat")
  dog = story.add_character("Dog")
  lead = story.add_script(cat, "lead", :started, Script().broadcast_and_wait(go))
  _ = story.add_script(cat, "hop", :heard(go), say("hop"))
  _ = story.add_script(dog, "spin", :heard(go), Script().wait(1).act("a").forever(say("b")))
  var stage = started(story)
  waiting = `Cat's "lead" broadcast "go" and is waiting for `
  _ = play(edit stage, 1)
  expect texts(stage) == [waiting + `Cat's "hop" and Dog's "spin" to finish.`]
  _ = play(edit stage, 1)
  expect texts(stage) == [waiting + `Dog's "spin" to finish.`]
  _ = play(edit stage, 1)
  expect texts(stage) == [waiting + `Dog's "spin" (which is in a forever loop) to finish.`]
  expect stage.explain(cat.original(), lead)?.status == :waiting_for_listeners(go)
}

// Cat broadcasts and waits for this listener. Returns a letter for each frame, which is F if Cat's
// explanation then says that the listener is in a forever loop.
fn forever_remarks(take story: Story, take listener: Script, frames: Size) -> Text {
  a = story.message("a")
  cat = story.add_character("Cat")
  lead = story.add_script(cat, "lead", :started, Script().broadcast_and_wait(a))
  _ = story.add_script(story.add_character("Dog"), "spin", :heard(a), listener)
  var stage = started(story), letters = ""
  for _ in 0..frames {
    _ = play(edit stage, 1)
    letters.add(if text(stage, cat.original(), lead).contains("forever loop") { "F" } else { "-" })
  }

  letters
}

test "a listener isn't in a forever loop while it's still waiting to get there" {
  listener = Script().wait(100).forever(say("spin"))
  expect forever_remarks(Story(), listener, 103) == "-".repeat(101) + "FF"
}

test "a listener is in a forever loop from the turn that enters it, whatever comes before" {
  var story = Story()
  b = story.message("b")
  spin = Script().forever(say("spin"))
  expect forever_remarks(story, spin, 3) == "-FF"
  expect forever_remarks(story, Script().forever(Script()), 3) == "-FF"
  expect forever_remarks(story, Script().forever(Script().wait(3)), 7) == "-FFFFFF"
  expect forever_remarks(story, Script().repeat(2, say("hop")).then(spin), 5) == "---FF"
  expect forever_remarks(story, Script().broadcast_and_wait(b).then(spin), 4) == "--FF"
}

test "a crowd of listeners is counted" {
  var story = Story()
  go = story.message("go")
  ant = story.add_character("Ant")
  _ = story.add_script(
    ant,
    "lead",
    :started,
    Script().repeat(5, Script().clone_myself()).broadcast_and_wait(go),
  )
  _ = story.add_script(ant, "dig", :heard(go), say("dig"))
  var stage = started(story)
  _ = play(edit stage, 6)
  expect texts(stage) == [
    `Ant's "lead" broadcast "go" and is waiting for Ant's "dig", Ant clone 1's "dig", `
      + `Ant clone 2's "dig" and 3 more scripts to finish.`,
  ]
}

test "a script that keeps starting over says who's restarting it, until it gets to finish" {
  var story = Story()
  go = story.message("go")
  cat = story.add_character("Cat")
  dog = story.add_character("Dog")
  _ = story.add_script(cat, "lead", :started, Script().broadcast_and_wait(go))
  _ = story.add_script(cat, "nag", :started, Script().repeat(3, Script().broadcast(go)))
  walk = story.add_script(dog, "walk", :heard(go), Script().repeat(2, say("step")))
  var stage = started(story)
  _ = play(edit stage, 2)
  expect texts(stage) == [`Cat's "lead" broadcast "go" and is waiting for Dog's "walk" to finish.`]
  _ = play(edit stage, 1)
  expect texts(stage) == [
    `Cat's "lead" broadcast "go" and is waiting for Dog's "walk" (which has started over 2 times) `
      + `to finish. While it has been waiting, "go" has arrived 2 more times and started the `
      + `listeners again. The last one came from Cat's "nag".`,
    `Dog's "walk" takes a turn in the next frame. It has started over 2 times without finishing, `
      + `because each "go" sends it back to the top. The last one came from Cat's "nag".`,
  ]

  _ = play(edit stage, 3)
  expect texts(stage).is_empty() and stage.explain(dog.original(), walk)?.restarts == 0
}

test "a restart from outside is only counted if the script had begun" {
  var story = Story()
  key = story.message("space")
  cat = story.add_character("Cat")
  jump = story.add_script(cat, "jump", :heard(key), Script().wait(9))
  var stage = started(story)
  for _ in 0..2 {
    stage.broadcast(key)
    stage.broadcast(key)
    _ = play(edit stage, 1)
  }

  expect text(stage, cat.original(), jump)
    == `Cat's "jump" is waiting for 8 more frames. It has started over 1 time without finishing, `
      + `because each "space" sends it back to the top. The last one came from outside the story.`
}

type Door = is_open
type House {}

Door is Shown {
  fn text(self) -> Text { "the door is open" }
}

House is turns.World<Text, Door> {
  fn apply(edit self, _event: turns.Event<Text>) {}
  fn holds(self, _actor: turns.Actor, _condition: Door) -> Bool { false }
}

test "a condition is named in its own words" {
  var story = turns.Story<Text, Door>.new(), house = House {}
  script = turns.Script<Text, Door>.new().act("meow").wait_until(:is_open)
  _ = story.add_script(story.add_character("Cat"), "go out", :started, script)
  var stage = turns.Stage.new(story)
  stage.start()
  _ = stage.play_frame_in(edit house)
  expect stage.explanations()[0].text == `Cat's "go out" is waiting until the door is open.`
}
