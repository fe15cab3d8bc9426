// Runaway loops share a frame's allowance of steps, so that no crowd of them can fill the memory.

import turns { Actor, Event, World }

type Action = move | step | dot | done
type Condition = is_key_down
type Script = turns.Script<Action, Condition>
type Story = turns.Story<Action, Condition>
type Stage = turns.Stage<Action, Condition>

type Keyboard { is_key_down: Bool = false }

Keyboard is World<Action, Condition> {
  fn apply(edit self, _event: Event<Action>) {}
  fn holds(self, _actor: Actor, _condition: Condition) -> Bool { @is_key_down }
}

fn act(action: Action) -> Script { Script().act(action) }
fn at_once(take body: Script) -> Script { Script().all_at_once(body) }
fn repeat(times: Size, take body: Script) -> Script { Script().repeat(times, body) }
fn until_key(take body: Script) -> Script { Script().repeat_until(:is_key_down, body) }

fn started(take story: Story) -> Stage {
  var stage = Stage(story)
  stage.start()
  stage
}

// Plays a frame, and gives each unbroken run of one actor's action with its length.
fn play(edit stage: Stage, is_key_down: Bool = false) -> List<(Text, Action, Int)> {
  var keyboard = Keyboard { is_key_down }, runs = List<(Text, Action, Int)>()
  events = stage.play_frame_in(edit keyboard)
  for run in events.chunks_by(event => event) {
    :acted(actor, action) = run[0] else panic("this frame should only have actions")
    runs.push((stage.name_of(actor), action, run.size))
  }

  runs
}

// Dog walks, and Cat has just made 300 clones that each run `spin` all at once.
fn crowd(take spin: Script) -> Stage {
  var story = Story(), keyboard = Keyboard {}
  cat = story.add_character("Cat")
  _ = story.add_script(cat, "make", :started, at_once(repeat(300, Script().clone_myself())))
  _ = story.add_script(cat, "spin", :cloned, at_once(spin))
  _ = story.add_script(story.add_character("Dog"), "walk", :started, Script().forever(act(:step)))
  var stage = started(story)
  expect stage.play_frame_in(edit keyboard).size == 301
  stage
}

test "300 runaway clones each get half of what the frame has left, or the least share" {
  var stage = crowd(until_key(act(:move)))
  var moves = List.filled(7, 250_000), expected: List<(Text, Action, Int)> = [("Dog", :step, 1)]
  moves.extend([125_000, 62_500, 31_250, 15_625, 7812, 3906, 1953])
  moves.grow_to(300, 1000)
  for at, count in moves { expected.push(("Cat clone {at + 1}", :move, count)) }
  expect 1 + moves.sum() == 2_284_047
  expect play(edit stage) == expected
}

test "300 clones that count to 2^56 don't hold the frame up" {
  var stage = crowd(repeat(1 << 56, Script()))
  expect play(edit stage) == [("Dog", :step, 1)]
}

test "a long body uses up a share sooner, and leaves enough for a whole screen of dots" {
  var story = Story(), moves = Script()
  for _ in 0..20 { moves = moves.act(:move) }
  _ = story.add_script(
    story.add_character("Cat"),
    "spin",
    :started,
    at_once(repeat(99_999_999, moves)),
  )
  paint = at_once(repeat(360, repeat(480, act(:dot)))).act(:done)
  _ = story.add_script(story.add_character("Pen"), "paint", :started, paint)
  var stage = started(story)
  expect play(edit stage) == [("Cat", :move, 1_904_780), ("Pen", :dot, 172_800), ("Pen", :done, 1)]
  expect play(edit stage) == [("Cat", :move, 1_904_780)]
}
