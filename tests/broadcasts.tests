import ./helpers { Script, Story, cast, play, say, started }

test "a name always gives the same message" {
  var story = Story()
  go = story.message("go")
  expect story.message("stop") != go and story.message("go") == go
}

test "listeners on both sides of the broadcaster start together, in the next frame" {
  var story = Story()
  go = story.message("go")
  cast(edit story, :heard(go), say("before"))
  cast(edit story, :started, Script().broadcast(go).broadcast(go).act("sent"))
  cast(edit story, :heard(go), say("after"))
  cast(edit story, :heard(story.message("other")), say("never"))
  var stage = started(story)
  expect play(edit stage, 3) == "sent|before after|"
}

test "a broadcast restarts a running listener, with its wait and its counts forgotten" {
  var story = Story()
  go = story.message("go")
  cast(edit story, :heard(go), say("top").repeat(2, say("hop")).wait(3).act("end"))
  var stage = started(story)
  stage.broadcast(go)
  expect play(edit stage, 1) == "top hop"
  stage.broadcast(go)
  expect play(edit stage, 4) == "top hop|hop||"
  stage.broadcast(go)
  expect play(edit stage, 7) == "top hop|hop||||end|"
}

test "a broadcaster waits for the slowest listener" {
  var story = Story()
  go = story.message("go")
  cast(edit story, :heard(go), Script().wait(2).act("slow"))
  cast(edit story, :started, Script().broadcast_and_wait(go).act("on"))
  cast(edit story, :heard(go), say("quick"))
  var stage = started(story)
  expect play(edit stage, 6) == "|quick||slow|on|"
}

test "with no listeners, a broadcaster goes on in the next frame" {
  var story = Story()
  go = story.message("go")
  cast(edit story, :started, Script().broadcast_and_wait(go).act("on"))
  var stage = started(story)
  expect play(edit stage, 2) == "|on"
}

test "broadcasters on both sides of a listener go on together" {
  var story = Story()
  go = story.message("go")
  cast(edit story, :started, Script().broadcast_and_wait(go).act("a"))
  cast(edit story, :heard(go), say("heard"))
  cast(edit story, :started, Script().broadcast_and_wait(go).act("b"))
  var stage = started(story)
  expect play(edit stage, 3) == "|heard|a b"
}

test "a restart doesn't count as finishing" {
  var story = Story()
  go = story.message("go")
  cast(edit story, :started, Script().broadcast_and_wait(go).act("on"))
  cast(edit story, :started, Script().wait(2).broadcast(go))
  cast(edit story, :heard(go), say("top").wait(2).act("end"))
  var stage = started(story)
  expect play(edit stage, 7) == "|top||top||end|on"
}

test "a loop that broadcasts in every round starves no listener and no waiting script" {
  var story = Story()
  go = story.message("go")
  cast(edit story, :started, Script().forever(Script().broadcast(go)))
  cast(edit story, :heard(go), say("heard"))
  cast(edit story, :started, Script().broadcast_and_wait(go).act("on"))
  var stage = started(story)
  expect play(edit stage, 4) == "|heard|heard on|heard"
}

test "scripts that wait for each other, or for themselves, take one turn a round" {
  var story = Story()
  ping = story.message("ping")
  pong = story.message("pong")
  echo = story.message("echo")
  cast(edit story, :heard(ping), say("ping").broadcast_and_wait(pong).act("never"))
  cast(edit story, :heard(pong), say("pong").broadcast_and_wait(ping).act("never"))
  cast(edit story, :heard(echo), say("echo").broadcast_and_wait(echo).act("never"))
  var stage = started(story)
  stage.broadcast(ping)
  stage.broadcast(echo)
  expect play(edit stage, 4) == "ping echo|pong echo|ping echo|pong echo"
}

test "a broadcast reaches a clone that's made later in its round" {
  var story = Story()
  go = story.message("go")
  _ = story.add_script(story.add_character("Cat"), "call", :started, Script().broadcast(go))
  dog = story.add_character("Dog")
  _ = story.add_script(dog, "make", :started, Script().clone_myself())
  _ = story.add_script(dog, "obey", :heard(go), say("hop"))
  var stage = started(story)
  expect play(edit stage, 2) == "+1|hop hop1"
}
