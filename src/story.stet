// A story's characters and their scripts, which don't change while it's played.

part of turns

// Use a handle only with the story that it came from. Indexes count from 0, in the order that
// things were added.
pub type Character { pub readonly index: u32 }
pub type Message { pub readonly index: u32 }
pub type Line { pub readonly index: u32 }
pub type ScriptId { pub readonly character: Character, pub readonly index: u32 }

// Whoever runs a script. An original's `clone_number` is 0. A stage numbers its clones from 1, or
// on from the stage that it follows. It never uses a number twice, so a deleted clone can't be
// mistaken for a later one.
pub type Actor { pub readonly character: Character, pub readonly clone_number: Int }

Character is Equal
Message is Equal
Line is Equal
ScriptId is Equal
Actor is Equal

// What starts a script. Only originals get `:started`, only clones get `:cloned`, and both hear
// messages.
pub type Trigger = started | heard(Message) | cloned

pub type Story<Action: Owned + Copy, Condition: Owned + Copy = NoCondition, Question: Owned + Copy = NoQuestion> {
  roles: List<Role<Action, Condition, Question>>,
  message_names: List<Text>,
  line_names: List<Text>,
}
  claim @roles.size <= 1 << 32
  // Its scripts only name its own characters, messages and lines.
  claim every role in @roles {
    every routine in role.routines {
      routine.stays_within(@roles.size, @message_names.size, @line_names.size)
    }
  }

// What a character does. Its scripts' loops need `counter_count` counters between them.
type Role<Action: Owned + Copy, Condition: Owned + Copy, Question: Owned + Copy> {
  name: Text,
  routines: List<Routine<Action, Condition, Question>>,
  counter_count: Size,
}
  claim @routines.size <= 1 << 32
  claim every routine in @routines {
    is_valid_code(routine.ops, @counter_count - routine.first_counter)
  }

// A script that's been given to a character.
type Routine<Action: Owned + Copy, Condition: Owned + Copy, Question: Owned + Copy> {
  name: Text,
  trigger: Trigger,
  ops: List<Op<Action, Condition, Question>>,
  first_counter: Size,
}

spec fn Routine.stays_within(
  self,
  character_count: Int,
  message_count: Int,
  line_count: Int,
) -> Bool {
  (@trigger is not :heard(message) or message.index < message_count) and every op in @ops {
    match op {
      :broadcast(sent) | :broadcast_and_wait(sent) => sent.index < message_count
      :clone_of(character) => character.index < character_count
      :activity(activity) => activity.line is not some(line) or line.index < line_count
      else => true
    }
  }
}

pub fn Story.new() -> Story<Action, Condition, Question> {
  Story { roles: [], message_names: [], line_names: [] }
}

// Characters take their turns in the order that they're added.
pub fn Story.add_character(edit self, name: Str) -> Character {
  @roles.push(Role { name, routines: [], counter_count: 0 })
  Character { index: handle_index(@roles.size - 1) }
}

// Returns the message with this name, and adds it if it's new.
pub fn Story.message(edit self, name: Str) -> Message {
  Message { index: index_of_name(edit @message_names, name) }
}

// Returns the line with this name, and adds it if it's new. Scripts take turns at the activities
// that name a line, whichever character or clone they belong to.
pub fn Story.line(edit self, name: Str) -> Line {
  Line { index: index_of_name(edit @line_names, name) }
}

fn index_of_name(edit names: List<Text>, name: Str) -> u32 {
  index = names.find_where(known => known == name) else {
    names.push(name)
    names.size - 1
  }

  handle_index(index)
}

// A character's scripts take their turns in the order that they're added.
pub fn Story.add_script(
  edit self,
  character: Character,
  name: Str,
  trigger: Trigger,
  take script: Script<Action, Condition, Question>,
) -> ScriptId {
  // A strict importer would have to prove a `require`, and can't see what a story has.
  if not @has_character(character) { panic("the character is from another story") }
  if trigger is :heard(message) and not @has_message(message) {
    panic("the message is from another story")
  }

  if not script.code.ops.all(op => @has_handle_in(op)) {
    panic("the script uses a handle from another story")
  }

  edit role = @roles[character.index]
  first_counter = role.counter_count
  role.counter_count = Size.of(first_counter + script.code.depth) else out_of_numbers()
  role.routines.push(Routine { name, trigger, ops: take script.code.ops, first_counter })
  ScriptId { character, index: handle_index(role.routines.size - 1) }
}

pub fn Character.original(self) -> Actor { Actor { character: self, clone_number: 0 } }
pub fn Actor.is_clone(self) -> Bool { @clone_number > 0 }

fn handle_index(position: Size) -> u32 { u32.of(position) else out_of_numbers() }

// This takes 2^32 characters, messages, lines or scripts, 2^56 passes in one frame, or 2^63 frames,
// stops, clones, deliveries, restarts, activities or waits in a line.
fn out_of_numbers() -> never { panic("the story has too many of something to count") }

fn Story.routines(self, actor: Actor) -> [Routine<Action, Condition, Question>] {
  proved require @has_character(actor.character)

  @roles[actor.character.index].routines
}

fn Story.has_character(self, character: Character) -> Bool { character.index < @roles.size }
fn Story.has_message(self, message: Message) -> Bool { message.index < @message_names.size }

fn Story.has_script(self, script: ScriptId) -> Bool {
  @has_character(script.character) and script.index < @roles[script.character.index].routines.size
}

fn Story.has_handle_in(self, op: Op<Action, Condition, Question>) -> Bool {
  match op {
    :broadcast(message) | :broadcast_and_wait(message) => @has_message(message)
    :clone_of(character) => @has_character(character)
    :activity(activity) => activity.line is not some(line) or line.index < @line_names.size
    else => true
  }
}
