// The green flag begins a new play, and the stop sign only ends one.

import ./helpers { Script, Story, play, say, started, text }

test "the green flag forgets how the last play's scripts ended, and the stop sign doesn't" {
  var story = Story()
  jump = story.message("jump")
  cat = story.add_character("Cat")
  dog = story.add_character("Dog")
  _ = story.add_script(cat, "lead", :started, Script().wait(3).broadcast(jump))
  obey = story.add_script(dog, "obey", :heard(jump), say("hop"))
  dance = story.add_script(dog, "dance", :heard(jump), Script().forever(say("spin")))
  var stage = started(story)
  expect play(edit stage, 6) == "||||hop spin|spin"
  if each(true, false) {
    stage.stop_all()
    expect text(stage, dog.original(), obey) == `Dog's "obey" has finished.`
    expect text(stage, dog.original(), dance) == `Dog's "dance" was stopped.`
  }

  stage.start()
  for script in [obey, dance] {
    expect stage.explain(dog.original(), script)?.status == :not_started
  }

  expect text(stage, dog.original(), obey) == `Dog's "obey" is waiting to hear "jump".`
  expect text(stage, dog.original(), dance) == `Dog's "dance" is waiting to hear "jump".`
}
