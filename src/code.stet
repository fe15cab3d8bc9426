// The flat code that scripts are compiled to, and that a turn runs. README.md calls its ops
// instructions.

part of turns

// A script's code, which may be partway through a block. Its jumps are only valid once the block is
// whole, so the claim about them is on Script.
type Code<Action: Owned + Copy, Condition: Owned + Copy, Question: Owned + Copy> {
  ops: List<Op<Action, Condition, Question>> = [],
  // How deeply its `repeat` loops nest, which is how many counters a running copy needs.
  depth: Size = 0,
}

// Jumps are relative, and loops number their counters from the inside out, so code can be moved
// into another script unchanged. An op that jumps back ends the turn, unless its loop runs at
// once and the turn is within its `PassLimits`. That's what keeps an endless loop from holding up
// the others.
type Op<Action: Owned + Copy, Condition: Owned + Copy, Question: Owned + Copy> =
  | act(Action)
  | wait(Size)
  | wait_asked(Question)
  | activity(Box<Activity<Action, Question>>)  // Without the Box, every op would be larger.
  | begin_repeat(Size, Repeat)
  | begin_repeat_asked(Question, Repeat)
  | end_repeat(Repeat, Pace)
  // This does nothing, but without it a task that's paused just before the loop would be at the
  // same position as one that's between two passes, and an explanation couldn't tell them apart.
  | begin_forever
  // These hold the number of ops to go back by, or to pass over.
  | end_forever(Size, Pace)
  | end_repeat_until(Size, Pace)
  | skip(Size)
  | skip_if(Condition, Size)
  | skip_unless(Condition, Size)
  | wait_until(Condition)
  | broadcast(Message)
  | broadcast_and_wait(Message)
  | clone_myself
  | clone_of(Character)
  | delete_this_clone
  | stop_this_script
  | stop_other_scripts
  | stop_all

type Activity<Action: Owned + Copy, Question: Owned + Copy> {
  action: Action,
  label: Text,
  length: Length<Question>,
  line: Line?,
}

type Length<Question: Owned + Copy> = open | frames(Size) | asked(Question)
type Times<Question: Owned + Copy> = fixed(Size) | asked(Question)
type Repeat { counter: Size, body_size: Size }

// An all-at-once block has no op. It sets the pace of the loops inside it, so a task has nothing to
// remember when it waits there, or to forget when it starts over.
type Pace = pass_by_pass | at_once

fn Code.size(self) -> Size { @ops.size }
fn Code.push(edit self, take op: Op<Action, Condition, Question>) { @ops.push(op) }

fn Code.append(edit self, take next: Code<Action, Condition, Question>) {
  @depth = max(@depth, next.depth)
  @ops.append(take next.ops)
}

// Adds a `repeat`, whose counter is the first that its body doesn't use.
fn Code.append_repeat(
  edit self,
  take times: Times<Question>,
  take body: Code<Action, Condition, Question>,
) {
  proved require body.depth <= body.size()

  repeat = Repeat { counter: body.depth, body_size: body.size() }
  @push(match take times {
    :fixed(count) => :begin_repeat(count, repeat)
    :asked(question) => :begin_repeat_asked(question, repeat)
  })

  @append(body)
  @push(:end_repeat(repeat, :pass_by_pass))
  @depth = max(@depth, repeat.counter + 1)
}

// Whether it can make its own script wait, or stop it.
fn Op.is_wait_or_stop(self) -> Bool {
  self is :wait(_) | :wait_asked(_) | :wait_until(_) | :activity(_) | :broadcast_and_wait(_)
    or self is :delete_this_clone | :stop_this_script | :stop_all
}

spec fn Op.differs_only_in_pace(self, other: Op<Action, Condition, Question>) -> Bool {
  match other {
    :end_repeat(repeat, _) => self is :end_repeat(same, _) and same == repeat
    :end_forever(back, _) => self is :end_forever(same, _) and same == back
    :end_repeat_until(back, _) => self is :end_repeat_until(same, _) and same == back
    else => identical(self, other)
  }
}

// No jump leaves the code, and no loop uses a counter beyond the first `counter_count`.
spec fn is_valid_code<Action: Owned + Copy, Condition: Owned + Copy, Question: Owned + Copy>(
  ops: [Op<Action, Condition, Question>],
  counter_count: Int,
) -> Bool {
  every at, op in ops {
    match op {
      :begin_repeat(_, repeat) => repeat.counter < counter_count
      :begin_repeat_asked(_, repeat) => {
        repeat.counter < counter_count and at + repeat.body_size + 1 < ops.size
      }
      :end_repeat(repeat, _) => repeat.counter < counter_count and repeat.body_size <= at
      :end_forever(back, _) | :end_repeat_until(back, _) => back <= at
      :skip(count) | :skip_if(_, count) | :skip_unless(_, count) => at + count < ops.size
      else => true
    }
  }
}
