// A little play with a mistake in it. The owl calls for a dance and waits for it to end, but the
// dog dances forever. The stage explains what's wrong, and a whistle from outside puts it right.

import turns { Actor, Event, World }

type Action = say(Text) | step
type Condition = at_the_pond
type Script = turns.Script<Action, Condition>
type Story = turns.Story<Action, Condition>

const steps_to_the_pond = 3

// The kernel knows nothing of positions or speech, so those are kept here.
type Garden { cat_steps: Int = 0 }

Garden is World<Action, Condition> {
  fn apply(edit self, event: Event<Action>) {
    if event is :acted(_, :step) { @cat_steps += 1 }
  }

  fn holds(self, _actor: Actor, condition: Condition) -> Bool {
    match condition {
      :at_the_pond => @cat_steps >= steps_to_the_pond
    }
  }
}

Condition is Shown {
  fn text(self) -> Text { "the cat is at the pond" }
}

fn say(words: Str) -> Script { Script().act(:say(words)) }

fn write_story(edit story: Story, whistle: turns.Message) {
  dance = story.message("dance")

  owl = story.add_character("Owl")
  host = say("Dance!").broadcast_and_wait(dance).then(say("Bravo!"))
  _ = story.add_script(owl, "host", :started, host)

  cat = story.add_character("Cat")
  _ = story.add_script(
    cat,
    "stroll",
    :heard(dance),
    Script().repeat_until(:at_the_pond, Script().act(:step)),
  )

  dog = story.add_character("Dog")
  _ = story.add_script(dog, "spin", :heard(dance), Script().forever(say("Woof!").wait(2)))
  _ = story.add_script(dog, "sit", :heard(whistle), say("Oh, all right.").stop_other_scripts())

  frog = story.add_character("Frog")
  _ = story.add_script(
    frog,
    "lurk",
    :started,
    Script().wait_until(:at_the_pond).clone_myself().clone_myself(),
  )
  _ = story.add_script(frog, "leap", :cloned, say("Splash!").wait(1).delete_this_clone())
}

fn describe(stage: turns.Stage<Action, Condition>, event: Event<Action>) -> Text {
  match event {
    :acted(actor, :say(words)) => "{stage.name_of(actor)}: {words}"
    :acted(actor, :step) => "{stage.name_of(actor)} takes a step."
    :cloned(_, clone) => "{stage.name_of(clone)} appears."
    :clone_refused(parent) => "There's no room for another {stage.name_of(parent)}."
    :deleted(clone) => "{stage.name_of(clone)} vanishes."
    :begun(actor, _, _, _) => "{stage.name_of(actor)} begins."
    :finished(actor, _, _) => "{stage.name_of(actor)} finishes."
    :cut_short(actor, _, _) => "{stage.name_of(actor)} is cut short."
  }
}

fn main() {
  var story = Story(), garden = Garden {}, frame = 0
  whistle = story.message("whistle")
  write_story(edit story, whistle)

  var stage = turns.Stage.new(story, max_clones: 10)
  stage.start()
  while stage.is_running() {
    frame += 1
    for event in stage.play_frame_in(edit garden) {
      Console.print("{frame}  {describe(stage, event)}")
    }

    if frame is 2 | 7 {
      for explanation in stage.explanations() { Console.print("     ({explanation.text})") }
    }

    if frame == 7 { stage.broadcast(whistle) }
  }
}
