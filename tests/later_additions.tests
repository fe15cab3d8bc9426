// A stage plays its story as it was when the stage was made, but the story can go on growing.

import ./helpers { Script, Story, cast, play, say, started }

test "a key that no script listens for does nothing, even if the story first names it now" {
  var story = Story()
  cast(edit story, :started, Script().forever(say("walk")))
  cast(edit story, :heard(story.message("space")), say("jump"))
  var stage = started(story), frames = List<Text>()
  for key in ["space", "x", "space"] {
    stage.broadcast(story.message(key))
    frames.push(play(edit stage, 1))
  }

  expect frames == ["walk jump", "walk", "walk jump"]
}

test "a script that's added later has no explanation, until a new stage plays it" {
  var story = Story()
  cat = story.add_character("Cat")
  stage = started(story)
  nap = story.add_script(cat, "nap", :started, Script())
  dog = story.add_character("Dog")
  bark = story.add_script(dog, "bark", :started, Script())
  expect stage.explain(cat.original(), nap) is none
  expect stage.explain(dog.original(), bark) is none
  expect started(story).explain(dog.original(), bark)?.status == :ready
}
