// Loops in an all-at-once block that only the world can end, or that nothing does.

import turns { Actor, Answerable, Event, PassLimits, World }
import ./helpers { words_for }

type Condition = is_out | is_key_down
type Question = next_number
type Script = turns.Script<Text, Condition, Question>
type Stage = turns.Stage<Text, Condition, Question>

// A world's `holds` can't change it, so this is how a test counts the times that it's asked.
port Asked {
  about(condition: Condition)
}

type Unheeded {}

Unheeded is Asked {
  fn about(self, _condition: Condition) {}
}

with Asked = Unheeded {}

// The cat is out once it has had `depth` rises. Each number is given out once.
type Ground { depth: Int = 0, is_key_down: Bool = false, numbers: List<Int> = [] }

Ground is World<Text, Condition> {
  fn apply(edit self, event: Event<Text>) {
    if event is :acted(_, "rise") { @depth -= 1 }
  }

  fn holds(self, _actor: Actor, condition: Condition) -> Bool {
    Asked.about(condition)
    match condition {
      :is_out => @depth <= 0
      :is_key_down => @is_key_down
    }
  }
}

Question is Answerable<Ground> {
  fn answer(self, _actor: Actor, edit ground: Ground) -> Int { ground.numbers.remove(0) }
}

fn say(word: Str) -> Script { Script().act(word) }
fn at_once(take body: Script) -> Script { Script().all_at_once(body) }

fn until(condition: Condition, take body: Script) -> Script {
  Script().repeat_until(condition, body)
}

fn started(scripts: [Script], limits: PassLimits = PassLimits {}) -> Stage {
  var story = turns.Story<Text, Condition, Question>.new()
  for script in scripts {
    _ = story.add_script(story.add_character("Cat"), "play", :started, script)
  }

  var stage = Stage(story, pass_limits: limits)
  stage.start()
  stage
}

fn play(edit stage: Stage, edit ground: Ground, frames: Size) -> Text {
  List.filled_by(frames, _ => words_for(stage.play_frame_in(edit ground))).join("|")
}

test "a loop until the world says so is done in one turn" {
  var stage = started([at_once(until(:is_out, say("rise"))).act("hop")])
  var ground = Ground { depth: 5 }
  expect play(edit stage, edit ground, 1) == "rise rise rise rise rise hop"
  expect Asked.about.calls.size == 6
}

test "an inner loop asks for its count on each pass of the outer one" {
  spins = Script().repeat(2, Script().repeat_asked(:next_number, say("spin")))
  var stage = started([at_once(spins).act("hop")]), ground = Ground { numbers: [3, 0] }
  expect play(edit stage, edit ground, 1) == "spin spin spin hop"
  expect ground.numbers.is_empty()
}

test "a forever loop that stops its own script is done in one turn" {
  climb = Script().forever(say("rise").if_then(:is_out, Script().stop_this_script()))
  var stage = started([at_once(climb)]), ground = Ground { depth: 3 }
  expect play(edit stage, edit ground, 1) == "rise rise rise" and not stage.is_running()
}

test "a loop that waits for a key holds nobody up, and goes on once the key is down" {
  idle = at_once(until(:is_key_down, Script()).repeat(2, say("hop")))
  var stage = started([idle, Script().forever(say("step"))]), ground = Ground {}
  expect play(edit stage, edit ground, 2) == "step|step"
  ground.is_key_down = true
  expect play(edit stage, edit ground, 1) == "hop hop step"
}

test "unless the stage has other limits, an uncounted loop gets 250,000 passes in a turn" {
  var stage = started([at_once(until(:is_out, say("rise"))).act("hop")])
  var ground = Ground { depth: 250_002 }
  expect stage.play_frame_in(edit ground).size == 250_000
  expect play(edit stage, edit ground, 1) == "rise rise hop"
}

test "each turn counts its own passes towards the two limits" {
  spin = at_once(until(:is_key_down, say("a")))
  climb = at_once(until(:is_out, say("rise"))).act("hop")
  var stage = started([spin, climb], PassLimits { uncounted: 3 }), ground = Ground { depth: 2 }
  expect play(edit stage, edit ground, 2) == "a a a rise rise hop|a a a"
}

test "an inner loop's passes count towards the limit, but only the uncounted loop ends the turn" {
  rows = at_once(until(:is_key_down, Script().repeat(5, say("a")).act("b")))
  var stage = started([rows], PassLimits { uncounted: 3 }), ground = Ground {}
  expect play(edit stage, edit ground, 2) == "a a a a a b|a a a a a b"
}

test "a counted loop that reaches its limit goes on in the next frame, and loses no pass" {
  rows = at_once(Script().repeat(2, Script().repeat(3, say("a")).act("b"))).act("hop")
  var stage = started([rows], PassLimits { any_loop: 3 }), ground = Ground {}
  expect play(edit stage, edit ground, 3) == "a a a|b a a|a b hop"
}

test "a count that's as good as forever holds nobody up" {
  endless = each(
    Script().repeat(1 << 56, Script()),
    Script().repeat_asked(:next_number, Script()),
    Script().repeat(1_000_000, Script().repeat(1_000_000, Script())),
  )

  var stage = started([at_once(endless).act("hop"), say("step")], PassLimits { any_loop: 1000 })
  var ground = Ground { numbers: [Int.max_value()] }
  expect play(edit stage, edit ground, 2) == "step|" and stage.is_running()
}

test "however large its share, a counted loop gets 10,000,000 passes in a turn by default" {
  scripts = [
    at_once(Script().repeat(9_999_999, Script())).act("early"),
    at_once(Script().repeat(10_000_000, Script())).act("late"),
  ]

  // With the usual allowance, each turn would have had its share first.
  var stage = started(scripts, PassLimits { allowance: 1 << 56 }), ground = Ground {}
  expect play(edit stage, edit ground, 2) == "early|late"
}

test "with a limit of 0 or 1, every pass ends the turn" {
  loops = at_once(Script().repeat(2, say("a")).then(until(:is_out, say("rise")))).act("hop")
  var stage = started([loops], PassLimits { any_loop: each(0, 1) }), ground = Ground { depth: 2 }
  expect play(edit stage, edit ground, 5) == "a|a|rise|rise|hop"
}
