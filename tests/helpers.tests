import turns

// In these tests, an action is a word.
pub type Script = turns.Script<Text>
pub type Story = turns.Story<Text>
pub type Stage = turns.Stage<Text>

pub fn say(word: Str) -> Script { Script().act(word) }

pub fn started(take story: Story) -> Stage {
  var stage = Stage(story)
  stage.start()
  stage
}

// Adds a script that belongs to a character of its own.
pub fn cast(edit story: Story, trigger: turns.Trigger, take script: Script) {
  _ = story.add_script(story.add_character("Extra"), "script", trigger, script)
}

// Plays some frames, and writes them down with a bar between each and the next.
pub fn play(edit stage: Stage, frames: Size) -> Text {
  var lines = List<Text>()
  for _ in 0..frames {
    lines.push(stage.play_frame().map(event => word_for(event)).join(" "))
  }

  lines.join("|")
}

fn word_for(event: turns.Event<Text>) -> Text {
  match event {
    :acted(_, word) => word
  }
}
