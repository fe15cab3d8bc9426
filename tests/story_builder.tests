// Builds a story that was written for the model on the package, and puts the package's events in
// the model's terms.

import turns { Actor, Event }
import ./model { Activity, Block, Happening, Source, Who }
import ./story_writer { character_count, line_count, message_count }

// Actions and conditions are numbers. A type of question has to be declared beside the world that
// answers it, so each user of this file brings its own.
type Script<Question: Owned + Copy> = turns.Script<Int, Int, Question>
type Story<Question: Owned + Copy> = turns.Story<Int, Int, Question>

// The story's handles, at the numbers that the model knows them by.
pub data Handles<Question: Owned + Copy> {
  characters: List<turns.Character>,
  messages: List<turns.Message>,
  lines: List<turns.Line>,
  question: fn(Int) -> Question,
  scripts: List<turns.ScriptId> = [],
}

// Adds the sources to an empty story.
pub fn Handles.new(
  edit story: Story<Question>,
  sources: [Source],
  take question: fn(Int) -> Question,
) -> Handles<Question> {
  var handles = Handles {
    characters: List.filled_by(character_count, index => story.add_character("C{index}")),
    messages: List.filled_by(message_count, index => story.message("M{index}")),
    lines: List.filled_by(line_count, index => story.line("L{index}")),
    question,
  }

  for index, source in sources {
    trigger: turns.Trigger = match source.hat {
      :started => :started
      :heard(message) => :heard(handles.messages[message])
      :cloned => :cloned
    }

    character = handles.characters[source.character]
    script = story.add_script(character, "S{index}", trigger, handles.build(source.blocks))
    handles.scripts.push(script)
  }

  handles
}

fn Handles.build(self, blocks: [Block]) -> Script<Question> {
  var script = Script<Question>.new()
  for block in blocks {
    script = match block {
      :act(action) => script.act(action)
      :wait(frames) => script.wait(frames)
      :wait_asked(id) => script.wait_asked(@question(id))
      :repeat_asked(id, body) => script.repeat_asked(@question(id), @build(body))
      :activity(activity) => script.then(@build_activity(activity))
      :repeat(times, body) => script.repeat(times, @build(body))
      :forever(body) => script.forever(@build(body))
      :repeat_until(condition, body) => script.repeat_until(condition, @build(body))
      :wait_until(condition) => script.wait_until(condition)
      :if_then(condition, body) => script.if_then(condition, @build(body))
      :if_else(condition, body, other) => script.if_else(condition, @build(body), @build(other))
      :broadcast(message) => script.broadcast(@messages[message])
      :broadcast_and_wait(message) => script.broadcast_and_wait(@messages[message])
      :clone_myself => script.clone_myself()
      :clone_of(character) => script.clone_of(@characters[character])
      :delete_this_clone => script.delete_this_clone()
      :stop_this_script => script.stop_this_script()
      :stop_other_scripts => script.stop_other_scripts()
      :stop_all => script.stop_all()
      :all_at_once(body) => script.all_at_once(@build(body))
      :end_of_pass(_) | :end_of_all_at_once => panic("only the model writes these")
    }
  }

  script
}

fn Handles.build_activity(self, activity: Activity) -> Script<Question> {
  action = activity.action
  line = activity.line.map(index => @lines[index])
  match activity.length {
    :open => Script<Question>.new().open_activity(action, "A{action}", line)
    :frames(frames) => Script<Question>.new().timed_activity(action, "A{action}", frames, line)
    :asked(id) =>
      Script<Question>.new().timed_activity_asked(action, "A{action}", @question(id), line)
  }
}

pub fn who_is(actor: Actor) -> Who {
  Who { clone: actor.clone_number, character: actor.character.index }
}

pub fn happening(event: Event<Int>) -> Happening {
  match event {
    :acted(actor, action) => :acted(who_is(actor), action)
    :cloned(parent, clone) => :cloned(who_is(parent), who_is(clone))
    :clone_refused(parent) => :clone_refused(who_is(parent))
    :deleted(clone) => :deleted(who_is(clone))
    :begun(actor, action, number, frames) => :begun(who_is(actor), action, number, frames)
    :finished(actor, action, number) => :finished(who_is(actor), action, number)
    :cut_short(actor, action, number) => :cut_short(who_is(actor), action, number)
  }
}
