// A cooperative kernel for children's sprite scripts.
//
// Build a Story out of characters and Scripts, put it on a Stage, and play a frame at a time. Each
// frame is one round, in which every script that's ready takes one turn. The kernel never looks
// inside an Action, a Condition or a Question, which are your own types. It only says who does
// what, and when.

pub module

// These are what a user builds a story from, and asks about it.
part src/script, src/code, src/story, src/world, src/explain

// These are the kernel, which plays it.
part src/kernel, src/frames, src/round, src/turn, src/passes
part src/deliveries, src/clones, src/stops, src/activities

// These define the words that the claims use. None of them is compiled.
part src/terms/soundness, src/terms/rounds, src/terms/broadcasts, src/terms/cast
part src/terms/activities

pub type Event<Action: Owned + Copy> =
  | acted(Actor, Action)
  | cloned(Actor, Actor)  // The second is the new clone, which should start as a copy of the first.
  | clone_refused(Actor)  // The pool was full, so this actor wasn't cloned.
  | deleted(Actor)
  // These three hold an activity's number. A timed one's beginning also holds its length in frames.
  | begun(Actor, Action, Int, Size?)
  | finished(Actor, Action, Int)
  | cut_short(Actor, Action, Int)  // Its script was stopped or restarted.

pub const default_max_clones = 300

// Every turn has to end, even in an all-at-once block. So once a turn has reached one of these
// limits, the end of a pass does end it. The script goes on in the next frame.
pub data PassLimits {
  // A `forever` or a `repeat_until` ends a turn that has made this many passes, of any loops. It's
  // enough to visit each dot of a 480 by 360 screen.
  uncounted: Size = 250_000,
  // This is for `repeat` too, whose count can be as good as forever.
  any_loop: Size = 10_000_000,
  // A frame's steps are its events and its loops' passes, and it has this allowance of them. Any
  // loop ends a turn that has had its share, which is half of what was left when the turn began.
  allowance: Size = 4_000_000,
  // No share is smaller than this, however little is left.
  least_share: Size = 2000,
}

// A story that's being played.
pub type Stage<Action: Owned + Copy, Condition: Owned + Copy = NoCondition, Question: Owned + Copy = NoQuestion> {
  story: Story<Action, Condition, Question>,
  kernel: Kernel<Action, Condition, Question>,
}
  // Among much else, `is_sound` says that each activity ends once, that no clone leaves without an
  // event, and that its numbers are above those that it inherited.
  claim @kernel.is_sound(@story) and @kernel.is_settled() and not @kernel.is_in_frame
  claim @kernel.runs_nothing_twice(@story)
  claim every pub method { @pool_size() == (old self).pool_size() }
  // A script that waits for listeners goes on when they've ended, and no sooner.
  claim @kernel.holds_nobody_up_for_nothing(@story)
  claim every pub method { @kernel.releases_nobody_early((old self).kernel, @story) }
  // A line has one activity under way at most.
  claim @kernel.shares_no_line(@story)
  // Its numbers always count on from the same ones.
  claim every pub method { @kernel.inherited == old @kernel.inherited }
  // A deleted clone does nothing more. `reported` is all that the frames have returned.
  claim is_silent_after_deletions(@kernel.reported)
  claim every pub method except [play_frame, play_frame_in] {
    identical(@kernel.reported, old @kernel.reported)
  }

// The stage plays the story as it is now, and doesn't see what's added to it later. It sets aside
// the tasks for `max_clones` clones. Nothing runs until `start` or `broadcast` is called.
//
// If it `follows` an earlier stage, it numbers its activities and clones on from that one's, as
// they stand now, and takes nothing else from it. Otherwise it numbers them from 1.
pub fn Stage.new(
  take story: Story<Action, Condition, Question>,
  max_clones: Size = default_max_clones,
  pass_limits: PassLimits = PassLimits {},
  follows: read Stage<Action, Condition, Question>? = none,
) -> Stage<Action, Condition, Question> {
  claim never panics
  claim result.pool_size() == max_clones

  // It inherits the earlier stage's numbers, so its own are above all that the earlier one has
  // used.
  claim if follows is some(earlier) {
    result.kernel.inherited.clone == earlier.kernel.clones_made
      and result.kernel.inherited.activity == earlier.kernel.activities_begun
  }

  used = if follows is some(earlier) { earlier.kernel.last_numbers() } else { LastNumbers {} }
  kernel = Kernel<Action, Condition, Question>.new(story, max_clones, pass_limits, used)
  Stage { story, kernel }
}

// The green flag. Stops everything, forgets how each script ended, and then starts the scripts
// whose trigger is `:started`.
pub fn Stage.start(edit self) {
  claim never panics except [out_of_numbers]

  // Whatever was played before, only the originals are on stage, and no script shows a trace of it.
  claim @kernel.cast_size == @story.roles.size and every place, role in @story.roles {
    every index, routine in role.routines {
      task = @kernel.members[place].tasks[index]
      task.restarts == 0
        and task.state == if routine.trigger is :started { :starting } else { :not_started }
    }
  }

  @stop_all()
  @kernel.start(@story)
}

// The stop sign. Stops every script and deletes every clone. The next frame reports the cuts and
// deletions, and if there are any, the stage is running until then.
pub fn Stage.stop_all(edit self) {
  claim never panics except [out_of_numbers]
  claim every member in @kernel.members { member.is_idle() }
  claim @kernel.cast_size == @story.roles.size

  @kernel.stop_all(@story)
  @kernel.settle(@story)
}

// Broadcasts from outside the story, as for a key press. The listeners start in the next frame.
pub fn Stage.broadcast(edit self, message: Message) {
  claim never panics except [out_of_numbers]

  // The message's listeners start from the top, and no other script is disturbed.
  claim @kernel.cast_size == old @kernel.cast_size and every place, member in @kernel.cast() {
    before = (old @kernel.members)[place]
    member.actor == before.actor and every index, task in member.tasks {
      if @story.hears(member.actor, index, message.index) {
        task.is_restart_of(before.tasks[index], @kernel.epoch)
      } else {
        task == before.tasks[index]
      }
    }
  }

  // If the story named the message after this stage was made, nobody here listens for it.
  if not @story.has_message(message) { return }
  _ = @kernel.send(@story, message, none)
  @kernel.settle(@story)
}

// Says that an open activity is done, so that its script goes on in the next frame. Returns false,
// and changes nothing, if the activity is timed, ended or unknown, or this has been said already.
pub fn Stage.mark_done(edit self, activity: Int) -> Bool {
  claim never panics

  // It takes effect just if a script is held open by that activity, and no other script is touched.
  claim result == any member in old @kernel.cast() {
    any index in 0..member.tasks.size { (old self).kernel.is_held_by(member, index, activity) }
  }

  claim every place, member in old @kernel.cast() {
    every index, task in member.tasks {
      @kernel.members[place].tasks[index]
        == if (old self).kernel.is_held_by(member, index, activity) {
          Task { ..task, state: :finishing }
        } else {
          task
        }
    }
  }

  claim result or identical(@kernel, old @kernel)

  @kernel.mark_done(@story, activity)
}

// Plays one round of a story that asks nothing of a world, and returns what happened, in order.
pub fn Stage.play_frame<Action, Condition: Unaskable, Question: Unaskable>(
  edit self,
) -> List<Event<Action>> {
  claim never panics except [out_of_numbers]
  claim identical(@kernel.reported, old @kernel.reported + result)
  claim never uses Kernel.end_task except [Kernel.give_turns]

  @kernel.play_round(@story, (_, _, query) => match query {
    :whether(condition) => condition.ask()
    :how_many(question) => question.ask()
  })

  @kernel.close_frame()
}

// Plays one round, and returns what happened, in order. The world is given each of those events
// too, and has had all the earlier ones whenever it's asked anything.
pub fn Stage.play_frame_in<Action, Condition, Question: Answerable<W>, W: World<Action, Condition>>(
  edit self,
  edit world: W,
) -> List<Event<Action>> {
  claim identical(@kernel.reported, old @kernel.reported + result)
  claim never uses Kernel.end_task except [Kernel.give_turns]

  var applied: Size = 0
  @kernel.play_round(@story, (so_far, actor, query) => {
    catch_up<Action, Condition, W>(edit world, so_far, edit applied)
    match query {
      :whether(condition) => Int(world.holds(actor, condition))
      // An answer that's too large for a wait or a count is as good as forever.
      :how_many(question) => question.answer(actor, edit world).clamp(0, Size.largest())
    }
  })

  events = @kernel.close_frame()
  catch_up<Action, Condition, W>(edit world, events, edit applied)
  events
}

// Whether any script is running, even if it's only waiting, or the next frame has a cut or a
// deletion to report.
pub fn Stage.is_running(self) -> Bool {
  claim never panics
  claim result
    == (@kernel.reported.size < @kernel.history().size
      or any member in @kernel.members { not member.is_idle() })

  // A program that plays until this is false has had every event, the end of every activity, and
  // the deletion of every clone that has left.
  claim result or identical(@kernel.reported, @kernel.history())
  claim result or every number in @kernel.inherited.activity + 1..=@kernel.activities_begun {
    @kernel.reported.count(event => ends(event, number)) == 1
  }

  claim result or every event in @kernel.reported {
    if event is :cloned(_, clone) {
      @kernel.is_on_stage(clone) or has_deletion(@kernel.reported, clone)
    }
  }

  @kernel.is_running()
}

// The characters and then the clones, oldest first, which is the order of their turns.
pub fn Stage.actors(self) -> List<Actor> {
  claim never panics

  // Nobody is on stage twice, and the order of two actors never changes.
  claim every later in 0..result.size {
    every earlier in 0..later { result[earlier].goes_before(result[later]) }
  }

  // All the originals are there, and no more clones than the pool holds.
  claim 0 <= result.size - @story.roles.size <= @pool_size()
  claim every place, actor in result { actor.is_clone() == (place >= @story.roles.size) }

  // A deleted clone never comes back.
  claim every event in @kernel.reported {
    if event is :deleted(clone) { not result.has(clone) }
  }

  @kernel.cast().map(member => member.actor)
}
