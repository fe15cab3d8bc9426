// How a story asks about the program's own state, such as positions, keys and variables.

part of turns

pub trait World<Action: Owned + Copy, Condition: Owned + Copy> {
  apply(edit self, event: Event<Action>)
  holds(self, actor: Actor, condition: Condition) -> Bool
}

// A Question asks a world of type W for a number. It may change the world, as a random number does.
// An answer below 0 counts as 0.
pub trait Answerable<W> { answer(self, actor: Actor, edit world: W) -> Int }

// What a turn can ask. Two closures can't both edit the world, so one takes both kinds, and answers
// a condition with 1 for yes or 0 for no.
type Query<Condition, Question> = whether(read Condition) | how_many(read Question)

// Gives the world the events that it hasn't had yet.
fn catch_up<Action: Owned + Copy, Condition: Owned + Copy, W: World<Action, Condition>>(
  edit world: W,
  events: [Event<Action>],
  edit applied: Size,
) {
  while applied < events.size {
    world.apply(events[applied])
    applied += 1
  }
}

// The Condition of a story that has no conditions, and the Question of one that asks for no
// numbers. No value of either can be made, so their methods never run. They don't panic, since that
// would cost a caller its proof that playing and explaining never do.
pub type NoCondition { unmakeable: Size }
pub type NoQuestion { unmakeable: Size }

// Only those two meet this, so a story that asks anything can't be played without a World.
trait Unaskable { ask(self) -> Size }

pub NoCondition is Unaskable {
  fn ask(self) -> Size { @unmakeable }
}

NoCondition is Shown {
  fn text(self) -> Text { "" }
}

pub NoQuestion is Unaskable {
  fn ask(self) -> Size { @unmakeable }
}

// So a story without questions can be played in any world.
pub NoQuestion is Answerable {
  fn answer(self, _actor: Actor, edit _world: W) -> Int { @unmakeable }
}
