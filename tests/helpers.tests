import turns

// In these tests, an action is a word.
pub type Script = turns.Script<Text>
pub type Story = turns.Story<Text>
pub type Stage = turns.Stage<Text>

pub fn say(word: Str) -> Script { Script().act(word) }

pub fn started(take story: Story) -> Stage {
  var stage = Stage(story)
  stage.start()
  stage
}

// Plays some frames, and writes them down with a bar between each and the next.
pub fn play(edit stage: Stage, frames: Size) -> Text {
  var lines = List<Text>()
  for _ in 0..frames {
    lines.push(stage.play_frame().map(event => word_for(event)).join(" "))
  }

  lines.join("|")
}

fn word_for(event: turns.Event<Text>) -> Text {
  match event {
    :acted(_, word) => word
  }
}
