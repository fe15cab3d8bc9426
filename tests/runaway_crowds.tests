// Runaway loops share a frame's allowance of steps, so that no crowd of them can fill the memory.
// Each one that runs out of time is listed among the explanations.

import turns { Actor, Event, PassLimits, World }

type Action = move | step | dot | hop | done
type Condition = is_key_down
type Script = turns.Script<Action, Condition>
type Story = turns.Story<Action, Condition>
type Stage = turns.Stage<Action, Condition>

type Keyboard { is_key_down: Bool = false }

Keyboard is World<Action, Condition> {
  fn apply(edit self, _event: Event<Action>) {}
  fn holds(self, _actor: Actor, _condition: Condition) -> Bool { @is_key_down }
}

fn act(action: Action) -> Script { Script().act(action) }
fn at_once(take body: Script) -> Script { Script().all_at_once(body) }
fn repeat(times: Size, take body: Script) -> Script { Script().repeat(times, body) }
fn until_key(take body: Script) -> Script { Script().repeat_until(:is_key_down, body) }

fn started(take story: Story, limits: PassLimits = PassLimits {}) -> Stage {
  var stage = Stage(story, pass_limits: limits)
  stage.start()
  stage
}

// Plays a frame, and gives each unbroken run of one actor's action with its length.
fn play(edit stage: Stage, is_key_down: Bool = false) -> List<(Text, Action, Int)> {
  var keyboard = Keyboard { is_key_down }, runs = List<(Text, Action, Int)>()
  events = stage.play_frame_in(edit keyboard)
  for run in events.chunks_by(event => event) {
    :acted(actor, action) = run[0] else panic("this frame should only have actions")
    runs.push((stage.name_of(actor), action, run.size))
  }

  runs
}

const out_of_time = "ran out of time in an all-at-once loop, and goes on in the next frame."

fn texts(stage: Stage) -> List<Text> { stage.explanations().map(explanation => explanation.text) }

// Dog walks, and Cat has just made 300 clones that each run `spin` all at once.
fn crowd(take spin: Script) -> Stage {
  var story = Story(), keyboard = Keyboard {}
  cat = story.add_character("Cat")
  _ = story.add_script(cat, "make", :started, at_once(repeat(300, Script().clone_myself())))
  _ = story.add_script(cat, "spin", :cloned, at_once(spin))
  _ = story.add_script(story.add_character("Dog"), "walk", :started, Script().forever(act(:step)))
  var stage = started(story)
  expect stage.play_frame_in(edit keyboard).size == 301
  stage
}

test "300 runaway clones each get half of what the frame has left, or the least share" {
  var stage = crowd(until_key(act(:move)))
  var moves = List.filled(7, 250_000), expected: List<(Text, Action, Int)> = [("Dog", :step, 1)]
  moves.extend([125_000, 62_500, 31_250, 15_625, 7812, 3906, 1953])
  moves.grow_to(300, 1000)
  for at, count in moves { expected.push(("Cat clone {at + 1}", :move, count)) }
  expect 1 + moves.sum() == 2_284_047
  expect play(edit stage) == expected
  expect texts(stage) == List.filled_by(300, at => "Cat clone {at + 1}'s \"spin\" {out_of_time}")
}

test "300 clones that count to 2^56 don't hold the frame up" {
  var stage = crowd(repeat(1 << 56, Script()))
  expect play(edit stage) == [("Dog", :step, 1)]
}

test "a long body uses up a share sooner, and leaves enough for a whole screen of dots" {
  var story = Story(), moves = Script()
  for _ in 0..20 { moves = moves.act(:move) }
  _ = story.add_script(
    story.add_character("Cat"),
    "spin",
    :started,
    at_once(repeat(99_999_999, moves)),
  )
  paint = at_once(repeat(360, repeat(480, act(:dot)))).act(:done)
  _ = story.add_script(story.add_character("Pen"), "paint", :started, paint)
  var stage = started(story)
  expect play(edit stage) == [("Cat", :move, 1_904_780), ("Pen", :dot, 172_800), ("Pen", :done, 1)]
  expect play(edit stage) == [("Cat", :move, 1_904_780)]
}

test "a script that has had its share goes on in the next frame, and loses no pass" {
  var story = Story()
  for name in ["Ant", "Bee", "Cow"] {
    draw = at_once(repeat(6, act(:dot))).act(:hop)
    _ = story.add_script(story.add_character(name), "draw", :started, draw)
  }

  var stage = started(story, PassLimits { allowance: 20, least_share: 4 })
  expect play(edit stage) == [("Ant", :dot, 5), ("Bee", :dot, 3), ("Cow", :dot, 2)]
  expect texts(stage) == ["Ant", "Bee", "Cow"].map(name => "{name}'s \"draw\" {out_of_time}")
  expect play(edit stage)
    == [("Ant", :dot, 1), ("Ant", :hop, 1), ("Bee", :dot, 3), ("Bee", :hop, 1), ("Cow", :dot, 3)]
  expect texts(stage) == [`Cow's "draw" ` + out_of_time]
  expect play(edit stage) == [("Cow", :dot, 1), ("Cow", :hop, 1)]
  expect texts(stage).is_empty()
}

// This doesn't rely on how shares are worked out. Beyond the allowance, each script only adds the
// least share and the pass that it was in.
test "however many scripts run away, each takes its turn and the frame stays small" (
  runaways: List<(u8, Bool)>,
  allowance: u16,
  least_share: u8,
) {
  var story = Story(), most_moves = Int(allowance)
  for at, (extra_moves, is_counted) in runaways {
    var body = act(:move)
    for _ in 0..extra_moves { body = body.act(:move) }
    spin = if is_counted { repeat(1 << 56, body) } else { until_key(body) }
    _ = story.add_script(story.add_character("Cat {at}"), "spin", :started, at_once(spin))
    most_moves += Int(least_share) + extra_moves + 1
  }

  // The other two limits are too high to help.
  limits = PassLimits { uncounted: 100_000, any_loop: 100_000, allowance, least_share }
  var stage = started(story, limits)
  for _ in 0..2 {
    runs = play(edit stage)
    expect runs.map(run => run.0) == stage.actors().map(actor => stage.name_of(actor))
    expect runs.sum(run => run.2) <= most_moves
  }
}

// Adds Cat's "spin", which runs the body all at once.
fn spinner(edit story: Story, trigger: turns.Trigger, take body: Script) -> turns.ScriptId {
  story.add_script(story.add_character("Cat"), "spin", trigger, at_once(body))
}

fn text(stage: Stage, script: turns.ScriptId) -> Text? {
  stage.explain(script.character.original(), script)?.text
}

test "a runaway is listed until its next turn" {
  var story = Story()
  _ = spinner(
    edit story,
    :started,
    Script().forever(act(:move).if_then(:is_key_down, Script().wait(3))),
  )
  var stage = started(story)
  expect play(edit stage) == [("Cat", :move, 250_000)]
  expect texts(stage) == [`Cat's "spin" ` + out_of_time]
  expect play(edit stage, is_key_down: true) == [("Cat", :move, 1)]
  expect texts(stage) == [`Cat's "spin" is waiting for 2 more frames.`]
}

test "a pass that always ends the turn isn't running out of time, even with no share left" {
  var story = Story()
  spin = spinner(edit story, :started, Script().forever(act(:move)))
  var stage = started(story, each(PassLimits {}, PassLimits { allowance: 0, least_share: 0 }))
  expect play(edit stage) == [("Cat", :move, 1)]
  expect texts(stage).is_empty()
  expect text(stage, spin) == `Cat's "spin" takes a turn in the next frame.`
}

test "a runaway isn't listed after a restart or a stop, and its restarts are told as usual" {
  var story = Story()
  go = story.message("go")
  spin = spinner(edit story, :heard(go), until_key(act(:move)))
  var stage = Stage(story)
  stage.broadcast(go)
  _ = play(edit stage)
  expect texts(stage) == [`Cat's "spin" ` + out_of_time]
  stage.broadcast(go)
  expect texts(stage).is_empty()
  _ = play(edit stage)
  expect texts(stage) == [
    `Cat's "spin" ran out of time in an all-at-once loop, and goes on in the next frame. It has `
      + `started over 1 time without finishing, because each "go" sends it back to the top. The `
      + `last one came from outside the story.`,
  ]

  stage.stop_all()
  expect text(stage, spin) == `Cat's "spin" was stopped.`
  expect texts(stage).is_empty() and not stage.is_running()
}

test "a broadcaster that waits for a runaway has its usual words" {
  var story = Story()
  go = story.message("go")
  _ = spinner(edit story, :heard(go), until_key(act(:move)))
  _ = story.add_script(
    story.add_character("Dog"),
    "lead",
    :started,
    Script().broadcast_and_wait(go),
  )
  var stage = started(story)
  for _ in 0..2 { _ = play(edit stage) }
  expect texts(stage) == [
    `Cat's "spin" ` + out_of_time,
    `Dog's "lead" broadcast "go" and is waiting for Cat's "spin" to finish.`,
  ]
}
