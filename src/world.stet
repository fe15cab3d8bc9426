// How a story asks about the program's own state, such as positions, keys and variables.

part of turns

pub trait World<Action: Owned + Copy, Condition: Owned + Copy> {
  apply(edit self, event: Event<Action>)
  holds(self, actor: Actor, condition: Condition) -> Bool
}

// The Condition of a story that asks about nothing. No value of this type can be made.
pub type NoCondition { unmakeable: Bool }

// Only NoCondition meets this, so a story that has conditions can't be played without a World.
trait Unaskable { ask(self) -> Bool }

pub NoCondition is Unaskable {
  fn ask(self) -> Bool { panic("a NoCondition can't be made") }
}

NoCondition is Shown {
  fn text(self) -> Text { panic("a NoCondition can't be made") }
}
