// How a story asks about the program's own state, such as positions, keys and variables.

part of turns

pub trait World<Action: Owned + Copy, Condition: Owned + Copy> {
  apply(edit self, event: Event<Action>)
  holds(self, actor: Actor, condition: Condition) -> Bool
}

// Gives the world the events that it hasn't had yet.
fn catch_up<Action: Owned + Copy, Condition: Owned + Copy, W: World<Action, Condition>>(
  edit world: W,
  events: [Event<Action>],
  edit applied: Size,
) {
  while applied < events.size {
    world.apply(events[applied])
    applied += 1
  }
}

// The Condition of a story that asks about nothing. No value of this type can be made.
pub type NoCondition { unmakeable: Bool }

// Only NoCondition meets this, so a story that has conditions can't be played without a World.
trait Unaskable { ask(self) -> Bool }

pub NoCondition is Unaskable {
  fn ask(self) -> Bool { panic("a NoCondition can't be made") }
}

NoCondition is Shown {
  fn text(self) -> Text { panic("a NoCondition can't be made") }
}

// The Question of a story that asks for no numbers. No value of this type can be made.
pub type NoQuestion { unmakeable: Bool }
