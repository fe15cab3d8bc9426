import turns
import ./helpers { Script, Story, cast, play, say, started }

test "each clone runs its own tasks, with its own counts, after the characters" {
  var story = Story()
  star = story.add_character("Star")
  _ = story.add_script(star, "spawn", :started, Script().repeat(2, Script().clone_myself()))
  _ = story.add_script(star, "fall", :cloned, Script().repeat(3, say("fall")))
  cast(edit story, :started, Script().forever(say("dog")))
  var stage = started(story)
  expect play(edit stage, 5) == "+1 dog|+2 dog fall1|dog fall1 fall2|dog fall1 fall2|dog fall2"
}

test "an event says who was cloned" {
  var story = Story()
  star = story.add_character("Star")
  cast(edit story, :started, Script().clone_of(star))
  _ = story.add_script(star, "split", :cloned, Script().clone_myself())
  var stage = started(story, max_clones: 2)
  [:cloned(parent, child)] = stage.play_frame() else panic("expected a clone")
  expect parent == star.original() and child.character == star and child.is_clone()
  [:cloned(second_parent, grandchild)] = stage.play_frame() else panic("expected a clone")
  expect second_parent == child
  expect stage.play_frame() == [:clone_refused(grandchild)]
  expect stage.actors()[2..] == [child, grandchild]
}

test "a full pool refuses a clone, and the script goes on" {
  var story = Story()
  cast(edit story, :started, Script().clone_myself().clone_myself().act("on"))
  var one = started(story, max_clones: 1), no_pool = started(story, max_clones: 0)
  expect play(edit one, 1) == "+1 full on"
  expect play(edit no_pool, 1) == "full full on"
}

test "deleting a clone stops all its scripts at once, and an original can't be deleted" {
  var story = Story()
  star = story.add_character("Star")
  _ = story.add_script(
    star,
    "spawn",
    :started,
    Script().clone_myself().delete_this_clone().act("on"),
  )
  _ = story.add_script(star, "fade", :cloned, Script().wait(1).delete_this_clone().act("never"))
  _ = story.add_script(star, "spin", :cloned, Script().forever(say("spin")))
  var stage = started(story)
  expect play(edit stage, 4) == "+1 on|spin1|-1|"
  expect stage.actors() == [star.original()] and not stage.is_running()
}

test "a deleted clone's place is only free from the next frame" {
  var story = Story()
  spark = story.add_character("Spark")
  star = story.add_character("Star")
  _ = story.add_script(spark, "fade", :cloned, Script().delete_this_clone())
  _ = story.add_script(star, "make", :started, Script().clone_of(spark).clone_myself())
  _ = story.add_script(star, "split", :cloned, Script().repeat(2, Script().clone_of(spark)))
  var stage = started(story, max_clones: 2)
  expect play(edit stage, 1) == "+1 +2"
  expect stage.name_of(stage.actors()[2]) == "Spark clone 1"
  expect stage.name_of(stage.actors()[3]) == "Star clone 2"
  first = stage.actors()[2]
  expect stage.play_frame() == [:deleted(first), :clone_refused(spark.original())]
  expect play(edit stage, 1) == "+3"
  expect stage.name_of(stage.actors()[3]) == "Spark clone 3"
}

test "a clone that reuses a place still goes after the older ones" {
  var story = Story()
  spark = story.add_character("Spark")
  star = story.add_character("Star")
  _ = story.add_script(spark, "fade", :cloned, Script().delete_this_clone())
  _ = story.add_script(star, "spin", :cloned, Script().forever(say("spin")))
  cast(edit story, :started, Script().clone_of(spark).clone_of(star).wait(2).clone_of(star))
  var stage = started(story, max_clones: 2)
  expect play(edit stage, 4) == "+1 +2|-1 spin2|+3 spin2|spin2 spin3"
}

test "clones that replace themselves forever hold nobody up" {
  var story = Story()
  star = story.add_character("Star")
  _ = story.add_script(star, "again", :cloned, Script().clone_myself().delete_this_clone())
  cast(edit story, :started, Script().clone_of(star).forever(say("dog")))
  var stage = started(story, max_clones: 2)
  expect play(edit stage, 4) == "+1 dog|dog +2 -1|dog +3 -2|dog +4 -3"
}

test "a broadcaster waits for clones too, until they finish or are deleted" {
  var story = Story()
  go = story.message("go")
  star = story.add_character("Star")
  _ = story.add_script(star, "hear", :heard(go), say("hi").delete_this_clone())
  _ = story.add_script(star, "linger", :cloned, Script().forever(Script()))
  cast(edit story, :started, Script().clone_of(star).broadcast_and_wait(go).act("on"))
  var stage = started(story)
  expect play(edit stage, 4) == "+1|hi hi1 -1|on|"
}

test "a clone's broadcast outlives it" {
  var story = Story()
  hit = story.message("hit")
  star = story.add_character("Star")
  _ = story.add_script(star, "burst", :cloned, Script().broadcast(hit).delete_this_clone())
  _ = story.add_script(star, "hear", :heard(hit), say("ouch"))
  cast(edit story, :started, Script().clone_of(star))
  var stage = started(story)
  expect play(edit stage, 4) == "+1|-1|ouch|"
}

test "starting again deletes the clones, and the next frame says so" {
  var story = Story()
  cast(edit story, :started, Script().clone_myself().clone_myself())
  var stage = started(story, max_clones: 2)
  expect play(edit stage, 1) == "+1 +2"
  stage.start()
  expect stage.actors().size == 1
  expect play(edit stage, 2) == "-1 -2 +3 +4|"
}

test "a program can keep each actor's state in a Map, and copy it for a clone" {
  var story = Story(), sizes = Map<turns.Actor, Int>()
  star = story.add_character("Star")
  _ = story.add_script(star, "spawn", :started, say("grow").clone_myself().act("grow"))
  var stage = started(story)
  for event in stage.play_frame() {
    match event {
      :acted(actor, _) => sizes.increment(actor)
      :cloned(parent, clone) => sizes[clone] = try sizes.get(parent)
      :clone_refused(_) | :deleted(_) => panic("the clone should be made, and stay")
      :begun(_, _, _, _) | :finished(_, _, _) | :cut_short(_, _, _) => panic("nothing takes time")
    }
  }

  expect stage.actors().map(actor => sizes.get(actor)) == [2, 1]
}
