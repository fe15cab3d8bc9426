// What the tests of hand-written stories share. The generic helpers also serve stories that have a
// world, such as the one in room.tests.

import turns { PassLimits }

// In these tests, an action is a word.
pub type Script = turns.Script<Text>
pub type Story = turns.Story<Text>
pub type Stage = turns.Stage<Text>

pub fn say(word: Str) -> Script { Script().act(word) }

pub fn timed(word: Str, frames: Size, line: turns.Line? = none) -> Script {
  Script().timed_activity(word, word, frames, line)
}

pub fn open(word: Str, line: turns.Line? = none) -> Script {
  Script().open_activity(word, word, line)
}

pub fn at_once<Condition: Owned + Copy, Question: Owned + Copy>(
  take body: turns.Script<Text, Condition, Question>,
) -> turns.Script<Text, Condition, Question> {
  turns.Script<Text, Condition, Question>.new().all_at_once(body)
}

pub fn repeat<Condition: Owned + Copy, Question: Owned + Copy>(
  times: Size,
  take body: turns.Script<Text, Condition, Question>,
) -> turns.Script<Text, Condition, Question> {
  turns.Script<Text, Condition, Question>.new().repeat(times, body)
}

// Adds a script that belongs to a character of its own.
pub fn cast<Condition: Owned + Copy, Question: Owned + Copy>(
  edit story: turns.Story<Text, Condition, Question>,
  trigger: turns.Trigger,
  take script: turns.Script<Text, Condition, Question>,
) {
  _ = story.add_script(story.add_character("Extra"), "script", trigger, script)
}

pub fn started<Condition: Owned + Copy, Question: Owned + Copy>(
  take story: turns.Story<Text, Condition, Question>,
  max_clones: Size = 10,
  limits: PassLimits = PassLimits {},
) -> turns.Stage<Text, Condition, Question> {
  var stage = turns.Stage.new(story, max_clones, limits)
  stage.start()
  stage
}

// Starts a story in which Cat has these scripts, each called "play".
pub fn together<Condition: Owned + Copy, Question: Owned + Copy>(
  scripts: [turns.Script<Text, Condition, Question>],
  limits: PassLimits = PassLimits {},
) -> turns.Stage<Text, Condition, Question> {
  var story = turns.Story<Text, Condition, Question>.new()
  cat = story.add_character("Cat")
  for script in scripts { _ = story.add_script(cat, "play", :started, script) }
  started(story, limits: limits)
}

pub fn solo<Condition: Owned + Copy, Question: Owned + Copy>(
  take script: turns.Script<Text, Condition, Question>,
  limits: PassLimits = PassLimits {},
) -> turns.Stage<Text, Condition, Question> {
  together([script], limits)
}

// Plays some frames, and writes them down with a bar between each and the next. A clone's
// actions end with its number, +1 is the making of clone 1, and -1 is its deletion. If "hum" is
// activity 1 and lasts 3 frames, it begins as "(hum#1:3". It finishes as "hum#1)", or is cut short
// as "hum#1!".
pub fn play(edit stage: Stage, frames: Size) -> Text {
  List.filled_by(frames, _ => words_for(stage.play_frame())).join("|")
}

pub fn words_for(events: [turns.Event<Text>]) -> Text { events.map(word_for).join(" ") }

fn word_for(event: turns.Event<Text>) -> Text {
  match event {
    :acted(actor, word) => signed(word, actor)
    :cloned(_, clone) => "+{clone.clone_number}"
    :clone_refused(_) => "full"
    :deleted(clone) => "-{clone.clone_number}"
    :begun(actor, word, number, none) => "({signed(word, actor)}#{number}"
    :begun(actor, word, number, some(frames)) => "({signed(word, actor)}#{number}:{frames}"
    :finished(actor, word, number) => "{signed(word, actor)}#{number})"
    :cut_short(actor, word, number) => "{signed(word, actor)}#{number}!"
  }
}

fn signed(word: Str, actor: turns.Actor) -> Text {
  if actor.is_clone() { "{word}{actor.clone_number}" } else { word }
}

pub const out_of_time = "ran out of time in an all-at-once loop, and goes on in the next frame."

pub fn texts<Condition: Owned + Copy + Shown, Question: Owned + Copy>(
  stage: turns.Stage<Text, Condition, Question>,
) -> List<Text> {
  stage.explanations().map(explanation => explanation.text)
}

pub fn text<Condition: Owned + Copy + Shown, Question: Owned + Copy>(
  stage: turns.Stage<Text, Condition, Question>,
  actor: turns.Actor,
  script: turns.ScriptId,
) -> Text {
  stage.explain(actor, script)?.text else "gone"
}
