import ./helpers { Script, Story, play, say, solo, started }

test "a script runs without a break until it waits" {
  var stage = solo(say("a").act("b").wait(3).act("c").wait(1).act("d").wait(0).act("e"))
  expect play(edit stage, 5) == "a b|||c|d"
  expect stage.is_running()
  expect play(edit stage, 2) == "e|"
  expect not stage.is_running()
}

test "each pass of a loop ends the turn" {
  var stage = solo(say("a").repeat(2, say("b")).repeat(0, say("never")).act("c"))
  expect play(edit stage, 4) == "a b|b|c|"
}

test "nested loops count separately" {
  inner = Script().repeat(2, say("b"))
  var stage = solo(Script().repeat(2, say("a").then(inner).then(inner).act("c")).act("d"))
  expect play(edit stage, 11) == "a b|b|b|b|c|a b|b|b|b|c|d"
}

test "turns go by character and then by script, and endless loops hold nobody up" {
  var story = Story()
  cat = story.add_character("Cat")
  dog = story.add_character("Dog")
  _ = story.add_script(dog, "bark", :started, Script().repeat(2, say("woof")))
  _ = story.add_script(cat, "spin", :started, Script().forever(Script()))
  _ = story.add_script(cat, "talk", :started, Script().forever(say("meow")))
  _ = story.add_script(cat, "purr", :started, Script().wait(1).repeat(3, say("purr")))
  var stage = started(story)
  expect play(edit stage, 5) == "meow woof|meow purr woof|meow purr|meow purr|meow"
}

test "an action says who did it" {
  var story = Story()
  _ = story.add_character("Cat")
  dog = story.add_character("Dog")
  _ = story.add_script(dog, "bark", :started, say("woof"))
  var stage = started(story)
  expect stage.play_frame() == [:acted(dog.original(), "woof")]
}

test "starting again begins from the top, with one instance" {
  var stage = solo(say("a").forever(say("b")))
  expect play(edit stage, 2) == "a b|b"
  stage.start()
  stage.start()
  expect play(edit stage, 2) == "a b|b"
  stage.stop_all()
  expect play(edit stage, 2) == "|" and not stage.is_running()
}

test "an empty story has empty frames" {
  var stage = started(Story())
  expect play(edit stage, 2) == "|" and not stage.is_running()
}

test "the longest wait and the longest loop don't overflow" {
  var stage = solo(Script().repeat(1 << 56, say("a").wait(1 << 56)))
  expect play(edit stage, 3) == "a||" and stage.is_running()
}
