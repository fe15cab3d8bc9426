import ./helpers { Script, Story, cast, play, say, started, text, texts, timed }

test "a timed activity counts down, and its script goes on by finishing it" {
  var story = Story()
  cat = story.add_character("Cat")
  greet = story.add_script(cat, "greet", :started, timed("say", 3).act("hop"))
  var stage = started(story)
  expect play(edit stage, 1) == "(say#1:3"
  expect texts(stage) == [`Cat's "greet" is waiting 2 more frames for "say" to finish.`]
  expect stage.explain(cat.original(), greet)?.status == :in_timed_activity(2)
  expect play(edit stage, 1) == ""
  expect texts(stage) == [`Cat's "greet" is waiting 1 more frame for "say" to finish.`]
  expect play(edit stage, 1) == ""
  expect text(stage, cat.original(), greet) == `Cat's "greet" takes a turn in the next frame.`
  expect texts(stage).is_empty()
  expect play(edit stage, 2) == "say#1) hop|"
}

test "a timed activity lasts at least 1 frame" {
  var story = Story()
  cast(edit story, :started, timed("say", each(0, 1)))
  var stage = started(story)
  expect play(edit stage, 2) == "(say#1:1|say#1)"
  expect not stage.is_running()
}

test "a restart and a stop each cut an activity short, and the broadcaster waits for the stop" {
  var story = Story()
  go = story.message("go")
  cast(edit story, :started, Script().broadcast_and_wait(go).act("done"))
  dog = story.add_character("Dog")
  _ = story.add_script(dog, "fly", :heard(go), timed("glide", 10).act("hop"))
  _ = story.add_script(dog, "halt", :started, Script().wait(3).stop_other_scripts().act("sit"))
  cast(edit story, :started, Script().wait(1).broadcast(go).act("chirp"))
  var stage = started(story)
  expect play(edit stage, 5) == "|(glide#1:10 chirp glide#1!|(glide#2:10|glide#2! sit|done"
  expect not stage.is_running()
}

test "an activity whose frames are up is still cut short if its script is stopped before its turn" {
  var story = Story()
  cast(edit story, :started, Script().wait(2).then(say("stop")).stop_all())
  cast(edit story, :started, timed("say", 2).act("hop"))
  var stage = started(story)
  expect play(edit stage, 4) == "(say#1:2||stop say#1!|"
}

test "the stop sign's cuts are reported at the top of the next frame, and numbers go on" {
  var story = Story()
  cast(edit story, :started, timed("say", 5))
  var stage = started(story)
  expect play(edit stage, 1) == "(say#1:5"
  stage.stop_all()
  expect play(edit stage, 2) == "say#1!|"
  stage.start()
  expect play(edit stage, 1) == "(say#2:5"
}
