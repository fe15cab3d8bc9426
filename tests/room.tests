// The world of the hand-written stories that have conditions or questions.

import turns { Actor, Answerable, Event, World }
import ./helpers { words_for }

pub type Condition = at_least(Int) | is_zero | is_clone | is_key_down
pub type Question = next_number | events_so_far
pub type Script = turns.Script<Text, Condition, Question>
pub type Story = turns.Story<Text, Condition, Question>
pub type Stage = turns.Stage<Text, Condition, Question>

pub data Room {
  // All the scripts share this. Each "rise" adds 1, and each "fall" takes 1 away.
  height: Int = 0,
  is_key_down: Bool = false,
  numbers: List<Int> = [],  // Each is given out once, and asking for one too many panics.
  seen: List<Event<Text>> = [],
}

pub Room is World<Text, Condition> {
  fn apply(edit self, event: Event<Text>) {
    @seen.push(event)
    if event is :acted(_, "rise") { @height += 1 }
    if event is :acted(_, "fall") { @height -= 1 }
  }

  fn holds(self, actor: Actor, condition: Condition) -> Bool {
    match condition {
      :at_least(least) => @height >= least
      :is_zero => @height == 0
      :is_clone => actor.is_clone()
      :is_key_down => @is_key_down
    }
  }
}

pub Question is Answerable<Room> {
  fn answer(self, _actor: Actor, edit room: Room) -> Int {
    match self {
      :next_number => room.numbers.remove(0)
      :events_so_far => room.seen.size
    }
  }
}

// This can't be one of the generic helpers, since a word doesn't say which type of script to make.
pub fn say(word: Str) -> Script { Script().act(word) }

pub fn until(condition: Condition, take body: Script) -> Script {
  Script().repeat_until(condition, body)
}

// Like `play` in helpers.tests, and checks that the room is given just the events of each frame.
pub fn play_in(edit stage: Stage, edit room: Room, frames: Size) -> Text {
  var lines = List<Text>()
  for _ in 0..frames {
    seen_before = room.seen.size
    events = stage.play_frame_in(edit room)
    expect room.seen[seen_before..] == events
    lines.push(words_for(events))
  }

  lines.join("|")
}

// Plays a frame that's too long to write down, in a new room. Gives each unbroken run of one
// actor's action, with its length.
pub fn runs_in_frame(edit stage: Stage, is_key_down: Bool = false) -> List<(Text, Text, Int)> {
  var room = Room { is_key_down }, runs = List<(Text, Text, Int)>()
  events = stage.play_frame_in(edit room)
  for run in events.chunks_by(event => event) {
    :acted(actor, word) = run[0] else panic("this frame should only have actions")
    runs.push((stage.name_of(actor), word, run.size))
  }

  runs
}
