import ./helpers { Script, Stage, Story, cast, open, play, say, started, text, texts, timed }

test "a timed activity counts down, and its script goes on by finishing it" {
  var story = Story()
  cat = story.add_character("Cat")
  greet = story.add_script(cat, "greet", :started, timed("say", 3).act("hop"))
  var stage = started(story)
  expect play(edit stage, 1) == "(say#1:3"
  expect texts(stage) == [`Cat's "greet" is waiting 2 more frames for "say" to finish.`]
  expect stage.explain(cat.original(), greet)?.status == :in_timed_activity(2)
  expect not stage.mark_done(1)
  expect play(edit stage, 1) == ""
  expect texts(stage) == [`Cat's "greet" is waiting 1 more frame for "say" to finish.`]
  expect not stage.mark_done(1)
  expect play(edit stage, 1) == ""
  expect text(stage, cat.original(), greet) == `Cat's "greet" takes a turn in the next frame.`
  expect texts(stage).is_empty()
  expect play(edit stage, 2) == "say#1) hop|"
}

test "a timed activity lasts at least 1 frame" {
  var story = Story()
  cast(edit story, :started, timed("say", each(0, 1)))
  var stage = started(story)
  expect play(edit stage, 2) == "(say#1:1|say#1)"
  expect not stage.is_running()
}

test "a restart and a stop each cut an activity short, and the broadcaster waits for the stop" {
  var story = Story()
  go = story.message("go")
  cast(edit story, :started, Script().broadcast_and_wait(go).act("done"))
  dog = story.add_character("Dog")
  _ = story.add_script(dog, "fly", :heard(go), timed("glide", 10).act("hop"))
  _ = story.add_script(dog, "halt", :started, Script().wait(3).stop_other_scripts().act("sit"))
  cast(edit story, :started, Script().wait(1).broadcast(go).act("chirp"))
  var stage = started(story)
  expect play(edit stage, 5) == "|(glide#1:10 chirp glide#1!|(glide#2:10|glide#2! sit|done"
  expect not stage.is_running()
}

test "an activity whose frames are up is still cut short if its script is stopped before its turn" {
  var story = Story()
  cast(edit story, :started, Script().wait(2).then(say("stop")).stop_all())
  cast(edit story, :started, timed("say", 2).act("hop"))
  var stage = started(story)
  expect play(edit stage, 4) == "(say#1:2||stop say#1!|"
}

test "the stop sign's cuts are reported at the top of the next frame, and numbers go on" {
  var story = Story()
  cast(edit story, :started, timed("say", 5))
  var stage = started(story)
  expect play(edit stage, 1) == "(say#1:5"
  stage.stop_all()
  expect play(edit stage, 2) == "say#1!|"
  stage.start()
  expect play(edit stage, 1) == "(say#2:5"
}

test "an open activity lasts until it's marked as done, which only takes effect once" {
  var story = Story()
  go = story.message("go")
  dog = story.add_character("Dog")
  bark = story.add_script(dog, "bark", :heard(go), open("woof").act("hop"))
  var stage = Stage(story)
  stage.broadcast(go)
  expect play(edit stage, 1) == "(woof#1"
  stage.broadcast(go)
  expect play(edit stage, 1) == "woof#1! (woof#2"
  for number in [1, 99, 0, -1] { expect not stage.mark_done(number) }
  expect play(edit stage, 1) == ""
  expect texts(stage) == [
    `Dog's "bark" is waiting for "woof" to finish. It has started over 1 time without finishing, `
      + `because each "go" sends it back to the top. The last one came from outside the story.`,
  ]
  expect stage.explain(dog.original(), bark)?.status == :in_open_activity
  expect stage.mark_done(2)
  expect not stage.mark_done(2)
  expect stage.explain(dog.original(), bark)?.status == :ready
  expect play(edit stage, 1) == "woof#2) hop"
  expect not stage.mark_done(2)
}

fn frog_story() -> Story {
  var story = Story()
  frog = story.add_character("Frog")
  _ = story.add_script(frog, "spawn", :started, Script().clone_myself().then(timed("grow", 9)))
  _ = story.add_script(frog, "croak", :cloned, open("sound"))
  _ = story.add_script(frog, "leap", :cloned, timed("glide", 2).delete_this_clone())
  story
}

test "a clone's activities are cut short just before its deletion" {
  var stage = started(frog_story())
  expect play(edit stage, 4) == "+1 (grow#1:9|(sound1#2 (glide1#3:2||glide1#3) sound1#2! -1"
  expect not stage.mark_done(2)
}

test "the green flag cuts every activity short, in turn order" {
  var stage = started(frog_story())
  expect play(edit stage, 2) == "+1 (grow#1:9|(sound1#2 (glide1#3:2"
  stage.start()
  expect play(edit stage, 1) == "grow#1! sound1#2! glide1#3! -1 +2 (grow#4:9"
}

test "an open activity can be marked as done after its clone has moved up the cast" {
  var story = Story()
  bee = story.add_character("Bee")
  fly = story.add_character("Fly")
  _ = story.add_script(bee, "spawn", :started, Script().clone_of(fly).clone_myself())
  _ = story.add_script(bee, "buzz", :cloned, open("buzz"))
  _ = story.add_script(fly, "leave", :cloned, Script().delete_this_clone())
  var stage = started(story)
  expect play(edit stage, 2) == "+1 +2|-1 (buzz2#1"
  expect stage.mark_done(1)
  expect play(edit stage, 1) == "buzz2#1)"
}

test "cuts from several calls between two frames come in turn order" {
  var story = Story()
  a = story.message("a")
  b = story.message("b")
  cat = story.add_character("Cat")
  _ = story.add_script(cat, "spawn", :started, Script().clone_myself().clone_myself())
  _ = story.add_script(cat, "first", :heard(a), open("a"))
  _ = story.add_script(cat, "second", :heard(b), open("b"))
  var stage = started(story)
  expect play(edit stage, 1) == "+1 +2"
  for message in [a, b] { stage.broadcast(message) }
  expect play(edit stage, 1) == "(a#1 (b#2 (a1#3 (b1#4 (a2#5 (b2#6"
  stage.broadcast(b)
  if each(true, false) { stage.broadcast(a) }
  stage.stop_all()
  expect play(edit stage, 1) == "a#1! b#2! a1#3! b1#4! -1 a2#5! b2#6! -2"
}
