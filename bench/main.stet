// Times busy stories, from the size of a code club's to far beyond it.

import turns

type Script = turns.Script<Int>

// Each character has eight scripts. Its clones walk, dance when they're called, and are replaced.
fn busy_story(characters: Size) -> turns.Story<Int> {
  var story = turns.Story<Int>.new()
  dance = story.message("dance")
  tick = story.message("tick")
  quiet = story.message("quiet")
  walk = Script().repeat(10, Script().act(1).act(2))
  for index in 0..characters {
    who = story.add_character("Sprite {index}")
    _ = story.add_script(who, "walk", :started, Script().forever(walk))
    _ = story.add_script(who, "spawn", :started, Script().forever(Script().clone_myself()))
    _ = story.add_script(who, "tick", :started, Script().forever(Script().broadcast(tick).wait(3)))
    _ = story.add_script(who, "live", :cloned, Script().repeat(5, walk).delete_this_clone())
    _ = story.add_script(who, "call", :cloned, Script().forever(Script().broadcast_and_wait(dance)))
    _ = story.add_script(who, "dance", :heard(dance), Script().repeat(4, Script().act(3).wait(2)))
    _ = story.add_script(who, "blink", :heard(tick), Script().act(4).wait(9))
    _ = story.add_script(who, "rest", :heard(quiet), Script().act(5))
  }

  story
}

fn time(characters: Size, max_clones: Size, frames: Size) {
  var stage = turns.Stage.new(busy_story(characters), max_clones), events = 0
  stage.start()
  start = Clock.monotonic()
  for _ in 0..frames { events += stage.play_frame().size }
  played = Clock.monotonic()
  explanations = stage.explanations()
  explained = Clock.monotonic()

  Console.print("{characters} characters and {stage.actors().size - characters} clones:")
  Console.print(
    "  {(played - start).micros() * 1000 / frames} ns a frame, with {events / frames} events"
  )
  Console.print("  {explained - played} for {explanations.size} explanations")
}

fn main() {
  time(12, 0, 1_000_000)
  time(12, 300, 100_000)
  time(2000, 100_000, 300)
}
