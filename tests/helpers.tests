import turns

// In these tests, an action is a word.
pub type Script = turns.Script<Text>
pub type Story = turns.Story<Text>
pub type Stage = turns.Stage<Text>

pub fn say(word: Str) -> Script { Script().act(word) }

pub fn timed(word: Str, frames: Size, line: turns.Line? = none) -> Script {
  Script().timed_activity(word, word, frames, line)
}

pub fn open(word: Str, line: turns.Line? = none) -> Script {
  Script().open_activity(word, word, line)
}

pub fn at_once(take body: Script) -> Script { Script().all_at_once(body) }
pub fn repeat(times: Size, take body: Script) -> Script { Script().repeat(times, body) }

pub fn started(take story: Story, max_clones: Size = 10) -> Stage {
  var stage = Stage(story, max_clones)
  stage.start()
  stage
}

// Adds a script that belongs to a character of its own.
pub fn cast(edit story: Story, trigger: turns.Trigger, take script: Script) {
  _ = story.add_script(story.add_character("Extra"), "script", trigger, script)
}

// Plays some frames, and writes them down with a bar between each and the next. A clone's
// actions end with its number, +1 is the making of clone 1, and -1 is its deletion. If "hum" is
// activity 1 and lasts 3 frames, it begins as "(hum#1:3". It finishes as "hum#1)", or is cut short
// as "hum#1!".
pub fn play(edit stage: Stage, frames: Size) -> Text {
  var lines = List<Text>()
  for _ in 0..frames {
    lines.push(stage.play_frame().map(event => word_for(event)).join(" "))
  }

  lines.join("|")
}

pub fn word_for(event: turns.Event<Text>) -> Text {
  match event {
    :acted(actor, word) => signed(word, actor)
    :cloned(_, clone) => "+{clone.clone_number}"
    :clone_refused(_) => "full"
    :deleted(clone) => "-{clone.clone_number}"
    :begun(actor, word, number, none) => "({signed(word, actor)}#{number}"
    :begun(actor, word, number, some(frames)) => "({signed(word, actor)}#{number}:{frames}"
    :finished(actor, word, number) => "{signed(word, actor)}#{number})"
    :cut_short(actor, word, number) => "{signed(word, actor)}#{number}!"
  }
}

fn signed(word: Str, actor: turns.Actor) -> Text {
  if actor.is_clone() { "{word}{actor.clone_number}" } else { word }
}

pub fn texts(stage: Stage) -> List<Text> {
  stage.explanations().map(explanation => explanation.text)
}

pub fn text(stage: Stage, actor: turns.Actor, script: turns.ScriptId) -> Text {
  stage.explain(actor, script)?.text else "gone"
}
