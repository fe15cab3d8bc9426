import turns { Actor, Event, World }

type Act = add(Int) | say(Text)
type Question = at_least(Int) | is_zero | is_clone
type Script = turns.Script<Act, Question>
type Story = turns.Story<Act, Question>
type Stage = turns.Stage<Act, Question>

// A world with one variable, which all the scripts share.
type Counter { value: Int = 0, seen: List<Event<Act>> = [] }

Counter is World<Act, Question> {
  fn apply(edit self, event: Event<Act>) {
    @seen.push(event)
    if event is :acted(_, :add(amount)) { @value += amount }
  }

  fn holds(self, actor: Actor, condition: Question) -> Bool {
    match condition {
      :at_least(least) => @value >= least
      :is_zero => @value == 0
      :is_clone => actor.is_clone()
    }
  }
}

fn say(word: Str) -> Script { Script().act(:say(word)) }

// Plays the scripts, and writes down what's said in each frame.
fn play(scripts: [Script], frames: Size) -> Text {
  var story = Story()
  cat = story.add_character("Cat")
  for script in scripts {
    _ = story.add_script(cat, "original", :started, script)
    _ = story.add_script(cat, "clone", :cloned, script)
  }

  var stage = Stage(story), world = Counter {}, lines = List<Text>()
  stage.start()
  for _ in 0..frames {
    world.seen.clear()
    events = stage.play_frame_in(edit world)
    expect world.seen == events
    var words = List<Text>()
    for event in events {
      if event is :acted(_, :say(word)) { words.push(word) }
    }

    lines.push(words.join(" "))
  }

  lines.join("|")
}

test "a branch sees the actions before it, and doesn't end the turn" {
  check = Script().if_else(:is_zero, say("zero"), say("more")).if_then(:at_least(1), say("one"))
  expect play([Script().then(check).act(:add(1)).then(check)], 2) == "zero more one|"
}

test "a condition is asked of the actor that runs the script" {
  script = Script().if_else(:is_clone, say("clone"), say("original").clone_myself())
  expect play([script], 3) == "original|clone|"
}

test "repeat_until asks before each pass" {
  count = Script().repeat_until(:at_least(2), say("up").act(:add(1)))
  expect play([Script().then(count).then(count).then(say("done"))], 4) == "up|up|done|"
}

test "wait_until only ends the turn if the answer is no" {
  waiter = Script().wait_until(:is_zero).then(say("a")).wait_until(:at_least(2)).then(say("b"))
  expect play([waiter, Script().forever(Script().act(:add(1)))], 4) == "a||b|"
}

test "scripts can share something without a lock, since nobody cuts in on a turn" {
  borrow = Script()
    .wait_until(:is_zero)
    .act(:add(1))
    .then(say("in"))
    .wait(1)
    .then(say("out"))
    .act(:add(-1))

  expect play([borrow, borrow, borrow], 5) == "in|out in|out in|out|"
}

test "loops inside the two arms of a branch keep their counts" {
  arms = Script().if_else(:is_zero, Script().repeat(2, say("a")), Script().repeat(1, say("b")))
  expect play([Script().repeat(2, arms.act(:add(1)))], 7) == "a|a||b|||"
}
