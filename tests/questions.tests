import turns { Actor, Answerable, Event, NoCondition, World }
import ./helpers { word_for }

type Question = next_number | events_so_far
type Script = turns.Script<Text, NoCondition, Question>
type Story = turns.Story<Text, NoCondition, Question>
type Stage = turns.Stage<Text, NoCondition, Question>

// It gives out each of its numbers once, and panics if it's asked for more.
type Hat { numbers: List<Int> = [], event_count: Int = 0 }

Hat is World<Text, NoCondition> {
  fn apply(edit self, _event: Event<Text>) { @event_count += 1 }
  fn holds(self, _actor: Actor, _condition: NoCondition) -> Bool {
    panic("there are no conditions")
  }
}

Question is Answerable<Hat> {
  fn answer(self, _actor: Actor, edit hat: Hat) -> Int {
    match self {
      :next_number => hat.numbers.remove(0)
      :events_so_far => hat.event_count
    }
  }
}

fn started(take story: Story, scripts: [Script]) -> Stage {
  cat = story.add_character("Cat")
  for script in scripts { _ = story.add_script(cat, "play", :started, script) }
  var stage = Stage(story)
  stage.start()
  stage
}

fn play(edit stage: Stage, edit hat: Hat, frames: Size) -> Text {
  List.filled_by(frames, _ => stage.play_frame_in(edit hat).map(word_for).join(" ")).join("|")
}

test "the world is asked once for each count and length, and an answer below 0 counts as 0" {
  script = Script()
    .repeat_asked(:next_number, Script().act("step"))
    .wait_asked(:next_number)
    .repeat_asked(:next_number, Script().act("spin"))
    .timed_activity_asked("say", "say", :next_number)
    .act("hop")

  var stage = started(Story(), [script]), hat = Hat { numbers: [2, 3, -1, -5] }
  expect play(edit stage, edit hat, 7) == "step|step||||(say#1:1|say#1) hop"
  expect hat.numbers.is_empty() and not stage.is_running()
}

test "an inner loop asks again each time that it begins" {
  inner = Script().repeat_asked(:next_number, Script().act("a")).act("b")
  var stage = started(Story(), [Script().repeat_asked(:next_number, inner)])
  var hat = Hat { numbers: [3, 2, 0, 1] }
  expect play(edit stage, edit hat, 7) == "a|a|b|b|a|b|"
  expect hat.numbers.is_empty() and not stage.is_running()
}

test "a length is asked for after the wait in line, once the world has had the earlier events" {
  var story = Story()
  talk = Script().act("ahem").timed_activity_asked("say", "say", :events_so_far, story.line("box"))
  var stage = started(story, [talk, talk]), hat = Hat {}
  expect play(edit stage, edit hat, 3) == "ahem (say#1:1 ahem|say#1)|(say#2:4"
}

test "any answer is safe, however large or small" {
  scripts = [
    Script().wait_asked(:next_number),
    Script().repeat_asked(:next_number, Script()),
    Script().timed_activity_asked("say", "say", :next_number),
  ]

  answer = each(Int.min_value(), Int.max_value())
  var stage = started(Story(), scripts), hat = Hat { numbers: List.filled(3, answer) }
  frames = play(edit stage, edit hat, 2)
  expect frames == if answer < 0 { "(say#1:1|say#1)" } else { "(say#1:{Size.largest()}|" }
  expect stage.is_running() == (answer > 0)
}
