# turns
A cooperative kernel for children's sprite scripts. Dozens of scripts run together with no locks, because they take turns: a script keeps its turn until it waits or reaches the end of a loop. You build the scripts by calls and play a frame at a time. The kernel tells you what everyone did, and can say in plain words why a script is waiting or keeps starting over. It draws nothing and reads no clock.

Add it to a Stet program with `stet add PATH club/turns`, where PATH is this folder.

```stet
import club/turns

type Action = say(Text) | hop  // Actions are your own type.
type Script = turns.Script<Action>

fn main() {
  var story = turns.Story<Action>.new()
  cat = story.add_character("Cat")
  dog = story.add_character("Dog")
  jump = story.message("jump")

  lead = Script().act(:say("Jump!")).broadcast_and_wait(jump).act(:say("Good dog."))
  _ = story.add_script(cat, "lead", :started, lead)
  _ = story.add_script(dog, "obey", :heard(jump), Script().repeat(2, Script().act(:hop)))

  var stage = turns.Stage.new(story)
  stage.start()
  while stage.is_running() {
    for event in stage.play_frame() {
      if event is :acted(actor, action) { Console.print("{stage.name_of(actor)}: {action}") }
    }

    for explanation in stage.explanations() { Console.print("  {explanation.text}") }
  }
}
```
```text
Cat: say("Jump!")
  Cat's "lead" broadcast "jump" and is waiting for Dog's "obey" to finish.
Dog: hop
  Cat's "lead" broadcast "jump" and is waiting for Dog's "obey" to finish.
Dog: hop
  Cat's "lead" broadcast "jump" and is waiting for Dog's "obey" to finish.
Cat: say("Good dog.")
```

demo/main.stet is a longer story, with clones, conditions and a mistake to explain. Build it with `stet build demo/main.stet -o tmp/demo`, and run `tmp/demo`.

## How a story plays
- **A frame is one round.** Each script that's ready takes one turn. Characters go in the order that they were added, and then clones, oldest first. Each one's scripts go in the order that they were added.
- **A script starts on its trigger:** `:started` for originals, `:cloned` for clones, or `:heard(message)` for both.
- **A broadcast arrives when the round ends.** Every listener then starts, or starts over if it's still running, so they all begin in the next frame.
- **Clones come from a pool** of 300, or of `max_clones` in `Stage.new(story, max_clones: 50)`. If it's full, you get a `:clone_refused` event and the script goes on.

| Block | What it does | Ends the turn |
|-|-|-|
| `act(action)` | Reports one of your actions | No |
| `wait(frames)` | Goes on that many frames later, and at least 1 | Yes |
| `repeat(times, body)`, `forever(body)`, `repeat_until(condition, body)` | Loop | After each pass |
| `wait_until(condition)` | Asks once a round | If the answer is no |
| `if_then(condition, body)`, `if_else(condition, body, otherwise)` | Choose | No |
| `broadcast(message)` | Starts or restarts the listeners | No |
| `broadcast_and_wait(message)` | The same, and goes on in the frame after all of them have finished or been stopped | Yes |
| `clone_myself()`, `clone_of(character)` | Make a clone, which starts in the next frame | No |
| `delete_this_clone()` | Stops a clone's scripts and removes it. An original passes over it | For a clone |
| `stop_other_scripts()` | Stops the other scripts of this original or clone | No |
| `stop_this_script()`, `stop_all()` | Stop this script, or stop all of them and delete the clones | Yes |
| `then(script)` | Adds another script's blocks | No |

| Call on a Stage | What it does |
|-|-|
| `start()`, `stop_all()` | The green flag and the stop sign |
| `broadcast(message)` | Broadcasts from outside, as for a key press |
| `play_frame()`, `play_frame_in(edit world)` | Play a round, and return its `:acted`, `:cloned`, `:clone_refused` and `:deleted` events in order |
| `explanations()` | Explains each script that's in a wait, or has started over twice or more without finishing |
| `explain(actor, script)` | Explains any one script, even if it hasn't started |
| `actors()`, `name_of(actor)`, `is_running()` | Say who's on stage, what they're called, and whether any script is running |

An explanation has a `status` and a count of `restarts` beside its `text`, so you can word it yourself.

**Conditions** are your own type too, as in `Story<Action, Condition>`. Positions, keys and variables stay in your program, in a type that meets the `World` trait, and you play with `play_frame_in`. The world is given every event, and has had all the earlier ones whenever it's asked about a condition. So a script can test a variable and set it in one turn, and nobody gets in between.

## What's proved
These are about the kernel's round, for any scripts:
- A round always ends, whatever loops the scripts have, as long as your `World`'s methods return.
- No script of a character or clone gets two turns in a round, and turns only go forward through the cast.
- A script that's ready when a round begins gets its turn, unless it's stopped in that round.
- A script gets no turn while it's marked as asleep, stopped, finished or waiting for listeners.

The proofs are checked for the action and condition types that this project uses. They don't rule out a panic.

## What's only tested
- **When a script becomes ready.** That includes the rule that a waiting broadcaster goes on only when all its listeners have finished or been stopped.
- That a script has at most one running instance for each character or clone. The kernel has just one task for each, and a broadcast resets it.
- What each block does, the order of the cast from one frame to the next, the pool's limit, the events and the explanations.

Besides examples, the tests play a thousand random stories on both the kernel and a plain model (tests/model.tests), and compare every frame.

Indexes and counts are checked at run time. A negative wait or count panics, so test a child's number with `Size.of` first. Use a character, message or script only with the story that it came from: one that's out of range panics, and any other is taken for this story's.

## Speed
A round allocates only its list of events, and any copies that your actions need. These times are from bench/main.stet, in which every character has eight scripts.

| On stage | Events in a frame | A frame takes about |
|-|-:|-:|
| 12 characters | 36 | 0.4 µs |
| 12 characters and about 300 clones | 811 | 10 µs |
| 2,000 characters and about 100,000 clones | 273,313 | 8 ms |
