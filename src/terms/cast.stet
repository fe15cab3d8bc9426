// The terms of the claims about who's on stage.

part of turns

// Each running task is one of its actor's scripts, and nothing else is running that script for
// that actor, whether on stage or in the pool.
spec fn Kernel.runs_nothing_twice(self, story: Story<Action, Condition, Question>) -> Bool {
  every place, member in @members {
    every index, task in member.tasks {
      if task.is_running() {
        story.has_instance(member.actor, index) and every other_place, other in @members {
          other_place == place or other.actor != member.actor or other.is_idle()
        }
      }
    }
  }
}

// Once a clone's deletion has been reported, no later event has anything to do with it.
spec fn is_silent_after_deletions<Action: Owned + Copy>(events: [Event<Action>]) -> Bool {
  every later, event in events {
    every earlier in 0..later {
      if events[earlier] is :deleted(clone) {
        match event {
          :acted(actor, _) | :clone_refused(actor) | :deleted(actor) => actor != clone
          :begun(actor, _, _, _) | :finished(actor, _, _) | :cut_short(actor, _, _) =>
            actor != clone
          :cloned(parent, child) => parent != clone and child != clone
        }
      }
    }
  }
}

spec fn Stage.pool_size(self) -> Int { @kernel.members.size - @story.roles.size }

spec fn Actor.goes_before(self, other: Actor) -> Bool {
  (@clone_number, @character.index) < (other.clone_number, other.character.index)
}

spec fn Member.is_idle(self) -> Bool {
  every task in @tasks { not task.is_running() }
}

// The scripts that have this trigger are about to start, and the others have never run.
spec fn Member.is_new<Action: Owned + Copy, Condition: Owned + Copy, Question: Owned + Copy>(
  self,
  story: Story<Action, Condition, Question>,
  trigger: Trigger,
) -> Bool {
  every index, task in @tasks {
    if story.has_instance(@actor, index) {
      is_started = story.roles[@actor.character.index].routines[index].trigger == trigger
      task.restarts == 0 and task.state == if is_started { :starting } else { :not_started }
    }
  }
}

// The members that are still on stage once the round has ended.
spec fn Kernel.survivors(self) -> [Member] {
  @members[..min(@cast_size, @members.size)].filter(member => not member.is_deleted)
}
