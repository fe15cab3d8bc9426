// A little play with a mistake in it. The owl calls for a dance and waits for it to end, but the
// dog dances forever. The stage explains what's wrong, and a whistle from outside puts it right.
// Meanwhile, as many frogs as a die shows take turns to dive into the pond.

import random
import turns { Actor, Answerable, Event, World }

type Action = say(Text) | step | twirl | dive
type Condition = at_the_pond
type Question = roll(Int)  // The die has this many sides.
type Script = turns.Script<Action, Condition, Question>
type Story = turns.Story<Action, Condition, Question>
type Stage = turns.Stage<Action, Condition, Question>

const steps_to_the_pond = 3

// The kernel knows nothing of positions, sounds or dice, so those are kept here.
type Garden {
  cat_steps: Int = 0,
  splash: Int? = none,  // This is the number of the dive whose sound is playing.
  dice: random.Rng,
}

Garden is World<Action, Condition> {
  fn apply(edit self, event: Event<Action>) {
    if event is :acted(_, :step) { @cat_steps += 1 }
    if event is :begun(_, :dive, number, _) { @splash = number }
  }

  fn holds(self, _actor: Actor, condition: Condition) -> Bool {
    match condition {
      :at_the_pond => @cat_steps >= steps_to_the_pond
    }
  }
}

Question is Answerable<Garden> {
  fn answer(self, _actor: Actor, edit garden: Garden) -> Int {
    match self {
      :roll(sides) => garden.dice.below(sides) + 1
    }
  }
}

Condition is Shown {
  fn text(self) -> Text { "the cat is at the pond" }
}

fn say(words: Str) -> Script { Script().act(:say(words)) }

fn write_story(edit story: Story, whistle: turns.Message) {
  dance = story.message("dance")

  owl = story.add_character("Owl")
  host = say("Dance!").broadcast_and_wait(dance).then(say("Bravo!"))
  _ = story.add_script(owl, "host", :started, host)

  cat = story.add_character("Cat")
  _ = story.add_script(
    cat,
    "stroll",
    :heard(dance),
    Script().repeat_until(:at_the_pond, Script().act(:step)),
  )

  dog = story.add_character("Dog")
  twirl = say("Woof!").timed_activity(:twirl, "twirl", 2)
  _ = story.add_script(dog, "spin", :heard(dance), Script().forever(twirl))
  _ = story.add_script(dog, "sit", :heard(whistle), say("Oh, all right.").stop_other_scripts())

  frog = story.add_character("Frog")
  _ = story.add_script(
    frog,
    "lurk",
    :started,
    Script().wait_until(:at_the_pond).repeat_asked(:roll(4), Script().clone_myself()),
  )
  leap = Script().open_activity(:dive, "splash", story.line("the pond")).delete_this_clone()
  _ = story.add_script(frog, "leap", :cloned, leap)
}

Action is Shown {
  fn text(self) -> Text {
    match self {
      :say(words) => words
      :step => "a step"
      :twirl => "a twirl"
      :dive => "a dive"
    }
  }
}

fn describe(stage: Stage, event: Event<Action>) -> Text {
  match event {
    :acted(actor, :say(words)) => "{stage.name_of(actor)}: {words}"
    :acted(actor, action) => "{stage.name_of(actor)} takes {action}."
    :cloned(_, clone) => "{stage.name_of(clone)} appears."
    :clone_refused(parent) => "There's no room for another {stage.name_of(parent)}."
    :deleted(clone) => "{stage.name_of(clone)} vanishes."
    :begun(actor, action, _, _) => "{stage.name_of(actor)} begins {action}."
    :finished(actor, action, _) => "{stage.name_of(actor)} finishes {action}."
    :cut_short(actor, action, _) => "{stage.name_of(actor)} breaks off {action}."
  }
}

fn main() {
  var story = Story(), garden = Garden { dice: random.new(1) }, frame = 0
  whistle = story.message("whistle")
  write_story(edit story, whistle)

  var stage = turns.Stage.new(story, max_clones: 10)
  stage.start()
  while stage.is_running() {
    frame += 1
    for event in stage.play_frame_in(edit garden) {
      Console.print("{frame}  {describe(stage, event)}")
    }

    if frame is 2 | 7 {
      for explanation in stage.explanations() { Console.print("     ({explanation.text})") }
    }

    if frame == 7 { stage.broadcast(whistle) }

    // A real program would do this when the sound had ended.
    if frame % 2 == 0 and garden.splash.take() is some(number) { _ = stage.mark_done(number) }
  }
}
