import ./helpers { Script, Story, cast, open, play, say, started, timed }

test "a script can stop itself inside a loop" {
  var story = Story()
  cast(edit story, :started, Script().forever(say("a").stop_this_script().act("never")))
  var stage = started(story)
  expect play(edit stage, 2) == "a|" and not stage.is_running()
}

test "stopping the other scripts is immediate, and leaves other actors alone" {
  var story = Story()
  cat = story.add_character("Cat")
  _ = story.add_script(cat, "early", :started, Script().clone_myself().forever(say("early")))
  _ = story.add_script(cat, "hush", :started, Script().wait(1).stop_other_scripts().act("hush"))
  _ = story.add_script(cat, "late", :started, Script().forever(say("late")))
  _ = story.add_script(cat, "copy", :cloned, Script().forever(say("copy")))
  var stage = started(story)
  expect play(edit stage, 3) == "+1 early late|early hush copy1|copy1"
}

test "a broadcaster goes on once its endless listener has been stopped" {
  var story = Story()
  go = story.message("go")
  cat = story.add_character("Cat")
  _ = story.add_script(cat, "dance", :heard(go), Script().forever(say("dance")))
  _ = story.add_script(cat, "hush", :started, Script().wait(3).stop_other_scripts())
  cast(edit story, :started, Script().broadcast_and_wait(go).act("on"))
  var stage = started(story)
  expect play(edit stage, 6) == "|dance|dance|dance|on|"
}

test "stopping everything ends the round, with its clones and its broadcasts" {
  var story = Story()
  go = story.message("go")
  cast(edit story, :heard(go), say("heard"))
  cast(edit story, :started, Script().broadcast(go).clone_myself().stop_all().act("never"))
  cast(edit story, :started, say("never"))
  var stage = started(story)
  expect play(edit stage, 2) == "+1 -1|" and not stage.is_running()

  // The stage still works.
  stage.broadcast(go)
  expect play(edit stage, 2) == "heard|"
}

test "a clone that was deleted earlier in the round isn't deleted again" {
  var story = Story()
  star = story.add_character("Star")
  _ = story.add_script(star, "fade", :cloned, Script().delete_this_clone())
  judge = story.add_character("Judge")
  _ = story.add_script(judge, "end", :cloned, Script().stop_all())
  cast(edit story, :started, Script().clone_of(star).clone_of(judge))
  var stage = started(story)
  expect play(edit stage, 3) == "+1 +2|-1 -2|"
}

test "after the stop sign, the stage runs until it has reported the cuts and deletions" {
  var story = Story()
  cast(edit story, :started, Script().clone_myself().then(timed("say", 60)))
  var stage = started(story)
  expect play(edit stage, 2) == "+1 (say#1:60|"
  stage.stop_all()
  expect stage.is_running()
  expect play(edit stage, 1) == "say#1! -1" and not stage.is_running()
}

test "so it does after a green flag that starts nothing" {
  var story = Story()
  go = story.message("go")
  cast(edit story, :heard(go), open("woof"))
  var stage = started(story)
  stage.broadcast(go)
  expect play(edit stage, 1) == "(woof#1"
  stage.start()
  expect stage.is_running()
  expect play(edit stage, 1) == "woof#1!" and not stage.is_running()
}
