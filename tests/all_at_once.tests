import turns
import ./helpers { Script, Stage, Story, at_once, cast, open, play, repeat, say, solo, started }
import ./helpers { text, texts, timed }

test "the block does its loop in one turn, and other scripts keep their pace" {
  var story = Story()
  pen = story.add_character("Pen")
  square = at_once(repeat(4, say("move").act("turn")))
  draw = story.add_script(pen, "draw", :started, square.act("done"))
  _ = story.add_script(story.add_character("Cat"), "walk", :started, repeat(2, say("step")))
  var stage = started(story)
  expect play(edit stage, 1) == "move turn move turn move turn move turn done step"
  expect text(stage, pen.original(), draw) == `Pen's "draw" has finished.`
  expect play(edit stage, 1) == "step"
}

test "a loop around the block still ends the turn after each pass" {
  var stage = solo(repeat(2, at_once(repeat(3, say("dot")))).act("hop"))
  expect play(edit stage, 3) == "dot dot dot|dot dot dot|hop"
}

test "a block inside another changes nothing, and nor does an empty one" {
  row = at_once(repeat(3, say("dot"))).act("turn")
  var stage = solo(at_once(repeat(2, row)).all_at_once(Script()).act("hop"))
  expect play(edit stage, 1) == "dot dot dot turn dot dot dot turn hop"
}

test "a piece that's used in the block keeps its own pace before and after it" {
  piece = repeat(2, say("a"))
  var stage = solo(piece.all_at_once(piece).then(piece).act("hop"))
  expect play(edit stage, 5) == "a|a|a a a|a|hop"
}

test "a wait in the block ends the turn, and the script goes on inside it" {
  var stage = solo(at_once(repeat(2, say("step").wait(2))).act("hop"))
  expect play(edit stage, 1) == "step"
  expect texts(stage) == [`Cat's "play" is waiting for 1 more frame.`]
  expect play(edit stage, 5) == "|step||hop|"
}

test "so does an activity" {
  var stage = solo(at_once(repeat(2, say("step").then(timed("say", 2)))).act("hop"))
  expect play(edit stage, 5) == "step (say#1:2||say#1) step (say#2:2||say#2) hop"
}

test "a script that goes straight on to its next pass still joins the back of a line" {
  var story = Story()
  box = story.line("box")
  cast(edit story, :started, at_once(repeat(2, timed("a", 1, box))))
  cast(edit story, :started, timed("b", 1, box))
  var stage = started(story)
  expect play(edit stage, 6) == "(a#1:1|a#1)|(b#2:1|b#2)|(a#3:1|a#3)"
}

test "clones, broadcasts and deletions work in the block as they do outside it" {
  var story = Story()
  go = story.message("go")
  brick = story.add_character("Brick")
  wall = at_once(repeat(5, Script().clone_myself().broadcast(go)))
  crumble = at_once(repeat(3, say("crack").delete_this_clone())).act("hop")
  _ = story.add_script(brick, "wall", :started, wall)
  _ = story.add_script(brick, "crumble", :cloned, crumble)
  _ = story.add_script(story.add_character("Owl"), "cheer", :heard(go), say("hoot"))
  var stage = started(story, max_clones: 3)
  expect play(edit stage, 3) == "+1 +2 +3 full full|hoot crack1 -1 crack2 -2 crack3 -3|"
  expect not stage.is_running()
}

test "a script that starts over has left the block" {
  var story = Story()
  go = story.message("go")
  redo = repeat(2, say("step")).all_at_once(repeat(2, say("dot").then(open("ask"))))
  _ = story.add_script(story.add_character("Cat"), "redo", :heard(go), redo)
  var stage = Stage(story)
  stage.broadcast(go)
  expect play(edit stage, 3) == "step|step|dot (ask#1"
  stage.broadcast(go)
  expect play(edit stage, 3) == "ask#1! step|step|dot (ask#2"
}

test "a broadcast-and-wait in the block waits for its listeners on each pass" {
  var story = Story()
  go = story.message("go")
  cast(edit story, :started, at_once(repeat(2, Script().broadcast_and_wait(go))).act("done"))
  cast(edit story, :heard(go), at_once(repeat(3, say("hop"))))
  var stage = started(story)
  expect play(edit stage, 5) == "|hop hop hop||hop hop hop|done"
}

test "a whole screen of dots is painted in one frame" {
  var stage = solo(at_once(repeat(360, repeat(480, say("dot")))).act("done"))
  pen = stage.actors()[0]
  var expected = List.filled(172_800, turns.Event<Text>.acted(pen, "dot"))
  expected.push(:acted(pen, "done"))
  expect stage.play_frame() == expected and not stage.is_running()
}

test "a forever loop goes straight on to its next pass, as far as its wait" {
  var stage = solo(at_once(Script().forever(say("step").wait(1).act("turn"))))
  expect play(edit stage, 3) == "step|turn step|turn step"
}

test "a forever loop with no wait or stop makes one pass a frame, with its inner loops at once" {
  var story = Story()
  cast(edit story, :started, at_once(Script().wait(1).forever(repeat(3, say("dot"))).wait(1)))
  cast(edit story, :started, at_once(Script().forever(Script())))
  cast(edit story, :started, Script().forever(say("step")))
  var stage = started(story)
  expect play(edit stage, 3) == "step|dot dot dot step|dot dot dot step"
}

test "a wait in a repeat of 0 doesn't count as a wait in the forever loop around it" {
  var stage = solo(at_once(Script().forever(say("move").repeat(0, Script().wait(1)))))
  for _ in 0..2 {
    expect play(edit stage, 1) == "move" and texts(stage).is_empty()
  }
}

test "a full pool of clones in such loops each take one step in every frame" {
  var story = Story()
  ant = story.add_character("Ant")
  _ = story.add_script(ant, "hatch", :started, at_once(repeat(300, Script().clone_myself())))
  _ = story.add_script(ant, "march", :cloned, at_once(Script().forever(say("step"))))
  var stage = started(story, max_clones: 300)
  expect stage.play_frame().size == 300
  steps = stage.actors()[1..].map(clone => turns.Event<Text>.acted(clone, "step"))
  for _ in 0..3 { expect stage.play_frame() == steps }
}
