// Asks for a proof of every index, sum and conversion in the package. The `must` line isn't in
// turns.stet, because there it would make each importer's release prove all of this again.

must only panic explicitly

import ./turns { Actor, Answerable, Event, World }

pub type Action = say(Text) | hop
pub type Condition = is_lit | is_clone

// It can't panic, so any panic in a frame would be the kernel's.
pub type Lamp { is_lit: Bool }

Lamp is World<Action, Condition> {
  fn apply(edit self, event: Event<Action>) {
    if event is :acted(_, :hop) { @is_lit = not @is_lit }
  }

  fn holds(self, actor: Actor, condition: Condition) -> Bool {
    match condition {
      :is_lit => @is_lit
      :is_clone => actor.is_clone()
    }
  }
}

// `play_frame_in` can't claim this itself, since a caller's world may panic.
pub fn play_frame_in_a_world(edit stage: turns.Stage<Action, Condition>, edit lamp: Lamp) {
  claim never panics except [turns.out_of_numbers]

  _ = stage.play_frame_in(edit lamp)
}

// A question for any number at all.
pub type Question = exactly(Int)

Question is Answerable<Lamp> {
  fn answer(self, _actor: Actor, edit _lamp: Lamp) -> Int {
    match self {
      :exactly(number) => number
    }
  }
}

pub fn play_frame_with_any_answers(
  edit stage: turns.Stage<Action, Condition, Question>,
  edit lamp: Lamp,
) {
  claim never panics except [turns.out_of_numbers]

  _ = stage.play_frame_in(edit lamp)
}

pub fn follow_any_stage(
  edit stage: turns.Stage<Action, Condition>,
  story: turns.Story<Action, Condition>,
) {
  claim never panics

  stage = turns.Stage.new(story, follows: stage)
}

// A story can go on growing after a stage is made, so these take any handles. A `claim never
// panics` on the stage's own methods would say nothing of a handle that a `require` refuses.
pub fn press_any_key(edit stage: turns.Stage<Action, Condition>, message: turns.Message) {
  claim never panics except [turns.out_of_numbers]

  stage.broadcast(message)
}

pub fn ask_about_any_script(stage: turns.Stage<Action, Int>, actor: Actor, script: turns.ScriptId) {
  claim never panics

  if script.character == actor.character { _ = stage.explain(actor, script) }
}

// A strict importer has to prove each `require`, and can't see inside a story or a stage. So these
// make each of the other calls that take a handle, and know nothing about it.
pub fn add_any_script(
  edit story: turns.Story<Action, Condition>,
  character: turns.Character,
  trigger: turns.Trigger,
  message: turns.Message,
  other: turns.Character,
  line: turns.Line,
) {
  script = turns.Script<Action, Condition>.new().broadcast(message).broadcast_and_wait(message)
  _ = story.add_script(character, "any", trigger, script.clone_of(other))
  _ = story.add_script(character, "any", trigger, script.open_activity(:hop, "hop", line))
}

pub fn name_anyone(
  stage: turns.Stage<Action, Condition>,
  character: turns.Character,
  actor: Actor,
) {
  _ = stage.name_of(character.original())
  _ = stage.name_of(actor)
}

// `name_of` only refuses a character that isn't on the stage. The actor may be a deleted clone.
pub fn name_anyone_of_the_cast(stage: turns.Stage<Action, Condition>, actor: Actor) {
  claim never panics

  if stage.actors().any(other => other.character == actor.character) { _ = stage.name_of(actor) }
}
