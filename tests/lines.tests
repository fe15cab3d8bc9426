import ./helpers { Script, Story, cast, open, play, started, text, texts, timed }

test "scripts take turns at a line in the order that they joined it" {
  var story = Story()
  talking = story.line("talking")
  cat = story.add_character("Cat")
  dog = story.add_character("Dog")
  owl = story.add_character("Owl")
  twice = timed("cat", 2, talking).then(timed("cat", 2, talking))
  cat_chat = story.add_script(cat, "chat", :started, twice)
  dog_chat =
    story.add_script(dog, "chat", :started, Script().wait(1).then(timed("dog", 2, talking)))
  owl_chat = story.add_script(owl, "chat", :started, timed("owl", 2, story.line("talking")))
  var stage = started(story)
  expect play(edit stage, 2) == "(cat#1:2|"
  expect texts(stage) == [
    `Dog's "chat" is number 2 in line for "talking", which Cat's "chat" is using.`,
    `Owl's "chat" is number 1 in line for "talking", which Cat's "chat" is using.`,
  ]
  expect stage.explain(dog.original(), dog_chat)?.status == :in_line(talking, 2)
  expect play(edit stage, 1) == "cat#1)"
  expect text(stage, owl.original(), owl_chat) == `Owl's "chat" takes a turn in the next frame.`
  expect text(stage, cat.original(), cat_chat) == `Cat's "chat" is number 3 in line for "talking".`
  expect play(edit stage, 9) == "(owl#2:2||owl#2)|(dog#3:2||dog#3)|(cat#4:2||cat#4)"
  expect not stage.is_running()
}

test "a script that has a line to itself never waits for it" {
  var story = Story()
  talk = timed("cat", 2, story.line("talking"))
  cast(edit story, :started, Script().then(talk).then(talk))
  var stage = started(story)
  expect play(edit stage, 5) == "(cat#1:2||cat#1) (cat#2:2||cat#2)"
}

test "a restarted script loses its place, and a restarted user frees the line at once" {
  var story = Story()
  a = story.message("a")
  b = story.message("b")
  box = story.line("box")
  _ = story.add_script(story.add_character("Cat"), "quiz", :heard(a), open("cat", box))
  _ = story.add_script(story.add_character("Dog"), "quiz", :heard(b), open("dog", box))
  late = Script().wait(1).then(open("owl", box))
  _ = story.add_script(story.add_character("Owl"), "quiz", :started, late)
  var stage = started(story)
  for message in [a, b] { stage.broadcast(message) }
  expect play(edit stage, 2) == "(cat#1|"
  stage.broadcast(b)
  expect play(edit stage, 1) == ""
  expect stage.explanations().map(explanation => explanation.status)
    == [:in_open_activity, :in_line(box, 2), :in_line(box, 1)]
  expect stage.mark_done(1)
  stage.broadcast(a)
  expect play(edit stage, 1) == "cat#1! (owl#2"
  expect stage.explanations().map(explanation => explanation.status)
    == [:in_line(box, 2), :in_line(box, 1), :in_open_activity]
}

test "if the first in a free line is stopped before its turn, the second begins a frame later" {
  var story = Story()
  box = story.line("box")
  cast(edit story, :started, timed("cat", 1, box))
  dog = story.add_character("Dog")
  _ = story.add_script(dog, "halt", :started, Script().wait(2).stop_other_scripts())
  _ = story.add_script(dog, "quiz", :started, open("dog", box))
  cast(edit story, :started, open("owl", box))
  var stage = started(story)
  expect play(edit stage, 4) == "(cat#1:1|cat#1)||(owl#2"
}

test "an endless talker can't keep a line to itself" {
  var story = Story()
  talking = story.line("talking")
  for word in ["a", "b"] {
    cast(edit story, :started, Script().forever(timed(word, 1, talking)))
  }

  var stage = started(story)
  expect play(edit stage, 7) == "(a#1:1|a#1)|(b#2:1|b#2)|(a#3:1|a#3)|(b#4:1"
}

test "lines whose names differ don't wait for each other" {
  var story = Story()
  for name in ["box", "Box"] { cast(edit story, :started, open(name, story.line(name))) }
  var stage = started(story)
  expect play(edit stage, 1) == "(box#1 (Box#2"
}

test "a script in line holds up a waiting broadcaster" {
  var story = Story()
  go = story.message("go")
  box = story.line("box")
  cast(edit story, :started, Script().broadcast_and_wait(go).act("done"))
  cast(edit story, :started, open("cat", box))
  cast(edit story, :heard(go), timed("dog", 1, box))
  var stage = started(story)
  expect play(edit stage, 4) == "(cat#1|||"
  expect stage.mark_done(1)
  expect play(edit stage, 4) == "cat#1)|(dog#2:1|dog#2)|done"
}
