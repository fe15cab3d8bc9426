// A story's characters and their scripts, which don't change while it's played.

part of turns

// Use a handle only with the story that it came from. Indexes count from 0, in the order that
// things were added.
pub type Character { pub readonly index: u32 }
pub type ScriptId { pub readonly character: Character, pub readonly index: u32 }

// Whoever runs a script.
pub type Actor { pub readonly character: Character }

Character is Equal
ScriptId is Equal
Actor is Equal

// What starts a script.
pub type Trigger = started

pub type Story<Action: Owned + Copy> { roles: List<Role<Action>> }

// What a character does. Its scripts' loops need `counter_count` counters between them.
type Role<Action: Owned + Copy> { name: Text, routines: List<Routine<Action>>, counter_count: Size }

// A script that's been given to a character.
type Routine<Action: Owned + Copy> {
  name: Text,
  trigger: Trigger,
  ops: List<Op<Action>>,
  first_counter: Size,
}

pub fn Story.new() -> Story<Action> { Story { roles: [] } }

// Characters take their turns in the order that they're added.
pub fn Story.add_character(edit self, name: Str) -> Character {
  @roles.push(Role { name, routines: [], counter_count: 0 })
  Character { index: u32(@roles.size - 1) }
}

// A character's scripts take their turns in the order that they're added.
pub fn Story.add_script(
  edit self,
  character: Character,
  name: Str,
  trigger: Trigger,
  take script: Script<Action>,
) -> ScriptId {
  require character.index < @roles.size, "the character is from another story"

  edit role = @roles[character.index]
  first_counter = role.counter_count
  role.counter_count += script.depth
  role.routines.push(Routine { name, trigger, ops: take script.ops, first_counter })
  ScriptId { character, index: u32(role.routines.size - 1) }
}

pub fn Character.original(self) -> Actor { Actor { character: self } }

fn Story.routines(self, actor: Actor) -> [Routine<Action>] {
  @roles[actor.character.index].routines
}
