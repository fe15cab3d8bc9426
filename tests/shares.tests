// What counts as one of a frame's steps, and just where a turn's share of them ends it.

import turns { PassLimits }
import ./helpers { Script, Stage, Story, at_once, cast, open, out_of_time, play, repeat, say }
import ./helpers { started, texts, timed }

test "a share only ends a turn at the end of a pass, and does so even at a loop's last" {
  var story = Story()
  draw = at_once(say("dot").act("dot").act("dot").repeat(2, say("hop"))).act("done")
  _ = story.add_script(story.add_character("Cat"), "draw", :started, draw)
  var stage = started(story, limits: PassLimits { allowance: 0, least_share: 2 })
  for frame in ["dot dot dot hop", "hop"] {
    expect play(edit stage, 1) == frame
    expect texts(stage) == [`Cat's "draw" ` + out_of_time]
  }

  expect play(edit stage, 1) == "done" and texts(stage).is_empty()
}

test "the finish that opens a turn counts towards that turn's share" {
  var story = Story()
  cast(edit story, :started, timed("say", 1).all_at_once(repeat(9, say("dot"))))
  var stage = started(story, limits: PassLimits { allowance: 10, least_share: 0 })
  expect play(edit stage, 3) == "(say#1:1|say#1) dot dot|dot dot dot"
}

test "a pass outside an all-at-once block is one of the frame's steps" {
  var story = Story()
  cast(edit story, :started, repeat(2, say("step")))
  cast(edit story, :started, at_once(repeat(20, say("dot"))))
  var stage = started(story, limits: PassLimits { allowance: 11, least_share: 0 })
  expect play(edit stage, 3) == "step dot dot|step dot dot|dot dot dot"
}

// Dog makes a clone and barks, and Cat draws. They've had a frame, and then the green flag again.
fn restarted_drawing() -> (Story, Stage) {
  var story = Story()
  cast(edit story, :started, Script().clone_myself().then(open("woof")))
  cast(edit story, :started, at_once(repeat(9, say("dot"))))
  var stage = started(story, limits: PassLimits { allowance: 12, least_share: 0 })
  expect play(edit stage, 1) == "+1 (woof#1 dot dot dot"
  stage.start()
  (story, stage)
}

test "the cuts and deletions at the top of a frame are among its steps" {
  var (_, stage) = restarted_drawing()
  expect play(edit stage, 1) == "woof#1! -1 +2 (woof#2 dot dot"
}

test "two stages that follow the same one each take its numbers, and neither takes its allowance" {
  var (story, first) = restarted_drawing()
  _ = play(edit first, 1)
  var followers = List.filled_by(2, _ => Stage(story, follows: first))
  for edit follower in followers {
    follower.start()
    expect play(edit follower, 1) == "+3 (woof#3" + " dot".repeat(9)
  }
}
