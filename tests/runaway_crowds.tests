// Runaway loops share a frame's allowance of steps, so that no crowd of them can fill the memory.

import turns { PassLimits }
import ./helpers { at_once, out_of_time, repeat, started, texts }
import ./room { Room, Script, Stage, Story, runs_in_frame, say, until }

// Dog walks, and Cat has just made 300 clones that each run `spin` all at once.
fn crowd(take spin: Script) -> Stage {
  var story = Story()
  cat = story.add_character("Cat")
  _ = story.add_script(cat, "make", :started, at_once(repeat(300, Script().clone_myself())))
  _ = story.add_script(cat, "spin", :cloned, at_once(spin))
  _ = story.add_script(story.add_character("Dog"), "walk", :started, Script().forever(say("step")))
  var stage = started(story, turns.default_max_clones), room = Room {}
  expect stage.play_frame_in(edit room).size == 301
  stage
}

test "300 runaway clones each get half of what the frame has left, or the least share" {
  var stage = crowd(until(:is_key_down, say("move")))
  var moves = List.filled(7, 250_000), expected: List<(Text, Text, Int)> = [("Dog", "step", 1)]
  moves.extend([125_000, 62_500, 31_250, 15_625, 7812, 3906, 1953])
  moves.grow_to(300, 1000)
  for at, count in moves { expected.push(("Cat clone {at + 1}", "move", count)) }
  expect 1 + moves.sum() == 2_284_047
  expect runs_in_frame(edit stage) == expected
  expect texts(stage) == List.filled_by(300, at => "Cat clone {at + 1}'s \"spin\" {out_of_time}")
}

test "300 clones that count to 2^56 don't hold the frame up" {
  var stage = crowd(repeat(1 << 56, Script()))
  expect runs_in_frame(edit stage) == [("Dog", "step", 1)]
}

test "a long body uses up a share sooner, and leaves enough for a whole screen of dots" {
  var story = Story(), moves = Script()
  for _ in 0..20 { moves = moves.act("move") }
  _ = story.add_script(
    story.add_character("Cat"),
    "spin",
    :started,
    at_once(repeat(99_999_999, moves)),
  )
  paint = at_once(repeat(360, repeat(480, say("dot")))).act("done")
  _ = story.add_script(story.add_character("Pen"), "paint", :started, paint)
  var stage = started(story)
  expect runs_in_frame(edit stage)
    == [("Cat", "move", 1_904_780), ("Pen", "dot", 172_800), ("Pen", "done", 1)]
  expect runs_in_frame(edit stage) == [("Cat", "move", 1_904_780)]
}

test "a script that has had its share goes on in the next frame, and loses no pass" {
  var story = Story()
  for name in ["Ant", "Bee", "Cow"] {
    draw = at_once(repeat(6, say("dot"))).act("hop")
    _ = story.add_script(story.add_character(name), "draw", :started, draw)
  }

  var stage = started(story, limits: PassLimits { allowance: 20, least_share: 4 })
  expect runs_in_frame(edit stage) == [("Ant", "dot", 5), ("Bee", "dot", 3), ("Cow", "dot", 2)]
  expect texts(stage) == ["Ant", "Bee", "Cow"].map(name => "{name}'s \"draw\" {out_of_time}")
  expect runs_in_frame(edit stage) == [
    ("Ant", "dot", 1),
    ("Ant", "hop", 1),
    ("Bee", "dot", 3),
    ("Bee", "hop", 1),
    ("Cow", "dot", 3),
  ]
  expect texts(stage) == [`Cow's "draw" ` + out_of_time]
  expect runs_in_frame(edit stage) == [("Cow", "dot", 1), ("Cow", "hop", 1)]
  expect texts(stage).is_empty()
}

// This doesn't rely on how shares are worked out. Beyond the allowance, each script only adds the
// least share and the pass that it was in.
test "however many scripts run away, each takes its turn and the frame stays small" (
  runaways: List<(u8, Bool)>,
  allowance: u16,
  least_share: u8,
) {
  var story = Story(), most_moves = Int(allowance)
  for at, (extra_moves, is_counted) in runaways {
    var body = say("move")
    for _ in 0..extra_moves { body = body.act("move") }
    spin = if is_counted { repeat(1 << 56, body) } else { until(:is_key_down, body) }
    _ = story.add_script(story.add_character("Cat {at}"), "spin", :started, at_once(spin))
    most_moves += Int(least_share) + extra_moves + 1
  }

  // The other two limits are too high to help.
  limits = PassLimits { uncounted: 100_000, any_loop: 100_000, allowance, least_share }
  var stage = started(story, limits: limits)
  for _ in 0..2 {
    runs = runs_in_frame(edit stage)
    expect runs.map(run => run.0) == stage.actors().map(actor => stage.name_of(actor))
    expect runs.sum(run => run.2) <= most_moves
  }
}
