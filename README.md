# turns
This Stet package runs the scripts of children's stories and games, in which dozens of characters move and talk at once. The scripts need no locks, because they take turns: a script keeps its turn until it waits or reaches the end of a loop.

The package tells your program what everyone did in each frame, and can say in plain words why a script is waiting or keeps starting over. It draws nothing and reads no clock, so the pictures, the sounds and the pace are up to you.

## A first story
A *story* has characters, and each character has *scripts*. A script is a list of *blocks*, such as an action, a wait or a loop, and you add each block with a call. To play a story, you put it on a *stage* and ask for one frame at a time. Each frame returns a list of *events*, which say who did what.

Make a program and add the package to it. Write the path of this folder in place of PATH.

```sh
stet new first_story tool empty
cd first_story
stet add PATH club/turns
```

Replace src/main.stet with this story, in which Cat calls to Dog and waits until Dog has hopped twice.

```stet
import club/turns

type Action = say(Text) | hop  // Actions are your own type.
type Script = turns.Script<Action>

fn main() {
  var story = turns.Story<Action>.new()
  cat = story.add_character("Cat")
  dog = story.add_character("Dog")
  jump = story.message("jump")

  lead = Script().act(:say("Jump!")).broadcast_and_wait(jump).act(:say("Good dog."))
  _ = story.add_script(cat, "lead", :started, lead)
  _ = story.add_script(dog, "obey", :heard(jump), Script().repeat(2, Script().act(:hop)))

  var stage = turns.Stage.new(story)
  stage.start()
  while stage.is_running() {
    for event in stage.play_frame() {
      if event is :acted(actor, action) { Console.print("{stage.name_of(actor)}: {action}") }
    }

    for explanation in stage.explanations() { Console.print("  {explanation.text}") }
  }
}
```

Run it with `stet run src/main.stet`. It prints each action, and explains why Cat is waiting.

```text
Cat: say("Jump!")
  Cat's "lead" broadcast "jump" and is waiting for Dog's "obey" to finish.
Dog: hop
  Cat's "lead" broadcast "jump" and is waiting for Dog's "obey" to finish.
Dog: hop
  Cat's "lead" broadcast "jump" and is waiting for Dog's "obey" to finish.
Cat: say("Good dog.")
```

demo/main.stet is a longer story, with clones, conditions, activities, a line, a die and a mistake to explain. To play it, run `stet run demo/main.stet` in this package's folder.

## How a story plays
A character can be copied while the story plays. The copy is a *clone*, and the character itself is the *original*. An *actor* is either one, and runs its own instance of each of the character's scripts.

- **A frame is one round.** Each script that's ready takes one turn. Characters go in the order that they were added, and then clones, oldest first. Each one's scripts go in the order that they were added. For a faster story, play several frames between drawings.
- **A script starts on its trigger:** `:started` for originals, `:cloned` for clones, or `:heard(message)` for both.
- **A broadcast arrives when the round ends.** Every listener then starts, or starts over if it's still running, so they all begin in the next frame.
- **Clones come from a pool** of 300, or of `max_clones` in `Stage.new(story, max_clones: 50)`. If it's full, you get a `:clone_refused` event and the script goes on. A deleted clone's place is free from the next frame.
- **A stage plays the story as it was when the stage was made.** To play what you've added since, make a new stage that follows it (see "Changing stages"). On the old one, nobody hears a new message, and `explain` returns none for a new script.

These are the blocks, which are methods of `Script`. The later sections explain all-at-once blocks, activities and questions.

| Block | What it does | Ends the turn |
|-|-|-|
| `act(action)` | Reports one of your actions | No |
| `wait(frames)` | Goes on that many frames later, and at least 1 | Yes |
| `repeat(times, body)`, `forever(body)`, `repeat_until(condition, body)` | Loop | After each pass |
| `all_at_once(body)` | Runs the body without ending the turn after each pass of its loops | No |
| `timed_activity(action, label, frames)` | Begins an activity, and goes on when `wait(frames)` would | Yes |
| `open_activity(action, label)` | Begins an activity, and goes on in the frame after `mark_done` | Yes |
| `wait_asked(question)`, `repeat_asked(question, body)`, `timed_activity_asked(action, label, question)` | Ask your world for the number, each time that they begin | As above, but a loop of no passes doesn't |
| `wait_until(condition)` | Asks once a round | If the answer is no |
| `if_then(condition, body)`, `if_else(condition, body, otherwise)` | Choose | No |
| `broadcast(message)` | Starts or restarts the listeners | No |
| `broadcast_and_wait(message)` | The same, and goes on in the frame after all of them have finished or been stopped | Yes |
| `clone_myself()`, `clone_of(character)` | Make a clone, which starts in the next frame | No |
| `delete_this_clone()` | Stops a clone's scripts and removes it. An original passes over it | For a clone |
| `stop_other_scripts()` | Stops the other scripts of this original or clone | No |
| `stop_this_script()`, `stop_all()` | Stop this script, or stop all of them and delete the clones | Yes |
| `then(script)` | Adds another script's blocks | No |

Your program plays the story with these calls.

| Call on a Stage | What it does |
|-|-|
| `stop_all()` | Stops every script and deletes every clone. This is the *stop sign*, after which explanations still say "has finished" or "was stopped" |
| `start()` | Stops everything, forgets how the last play's scripts ended, and starts the `:started` ones. This is the *green flag* |
| `broadcast(message)` | Broadcasts from outside, as for a key press |
| `play_frame()`, `play_frame_in(edit world)` | Play a round, and return its `:acted`, `:cloned`, `:clone_refused`, `:deleted`, `:begun`, `:finished` and `:cut_short` events in order |
| `mark_done(number)` | Says that an open activity is done, and returns whether that took effect |
| `explanations()` | Explains each script that's in a wait, an activity or a line, has run out of time, or has started over twice or more without finishing |
| `explain(actor, script)` | Explains any one script, even if it hasn't started |
| `actors()`, `name_of(actor)` | Say who's on stage, and what they're called |
| `is_running()` | Says whether any script is running, or any event is waiting to be reported, as it may be after the stop sign |

An explanation has a `status` and a count of `restarts` beside its `text`, so you can word it yourself. A listener has also started over if `stop_other_scripts` stops it and its message arrives before the next frame. If a script is waiting for listeners, and its message has arrived twice or more since its own broadcast did, its explanation ends by saying how many more times, and who sent the last.

**Conditions** are your own type too, as in `Story<Action, Condition>`. Positions, keys and variables stay in your program, in a type that meets the `World` trait, and you play with `play_frame_in`. The world is given every event, and has had all the earlier ones whenever it's asked about a condition. So a script can test a variable and set it in one turn, and nobody gets in between.

## All at once
Each pass of a loop takes a frame, so a circle of 360 steps takes 360 frames. `all_at_once` is the cure that children know as "run without screen refresh".

```stet fragment
circle = Script().repeat(360, Script().act(:move).act(:turn))
draw = Script().all_at_once(circle).act(:say("Done!"))  // This all happens in one frame.
```

Inside the block, at any depth, the script goes straight on from the end of a pass. Nothing else changes. A wait, an activity, a line or a broadcast-and-wait still ends the turn, and the script goes on inside the block. A loop around the block still ends the turn after each pass.

**An endless loop still holds nobody up.** So in these four cases, the end of a pass does end the turn. Nothing is skipped, and the script goes on in the next frame.

| The loop | Its pass ends the turn |
|-|-|
| A `forever` with no wait, activity, broadcast-and-wait, `stop_this_script`, `stop_all` or `delete_this_clone` in it | Always. The loops inside it still run at once |
| Any other `forever`, or a `repeat_until` | If the turn has made 250,000 passes, counting those of all its loops |
| Any loop | If the turn has made 10,000,000 passes, counted in the same way |
| Any loop | If the turn has had its share of the frame |

A frame's *steps* are its events and its loops' passes, and it has an allowance of 4,000,000. A turn's *share* is half of what's left when the turn begins, rounded down, and at least 2,000. The pass that has just ended counts. So every script still gets its turn, but a crowd of runaways can slow a later script's large drawing.

A script whose last turn was ended by a pass limit or its share has the status `:out_of_time`, and `explanations()` lists it until its next turn, stop or restart. A pass that always ends the turn doesn't count.

> Cat's "spin" ran out of time in an all-at-once loop, and goes on in the next frame.

**Beware of a wait that doesn't happen.** In this block, a `forever` of a move moves once a frame. Add "if a key is down, wait" to it, and it's no longer in the table's first row. While the key is up it moves 250,000 times a frame, and the character vanishes. A `wait_until` that's already true does the same, as does `delete_this_clone` in an original. So show your users that explanation.

To change the limits, the allowance or the least share, give the stage your own. A turn only gets to `any_loop`'s 10,000,000 if you allow it a larger share.

```stet fragment
limits = turns.PassLimits { uncounted: 1000, any_loop: 50_000, allowance: 200_000, least_share: 100 }
var stage = turns.Stage.new(story, pass_limits: limits)
```

## Activities and lines
An activity is something that takes time, such as a glide, a sound or a question for the child.

```stet fragment
talking = story.line("talking")
quiz = Script()
  .timed_activity(:say("Ready?"), "say", 60, talking)
  .open_activity(:ask("What's 6 times 7?"), "ask", talking)
```

| Event | When it comes |
|-|-|
| `:begun(actor, action, number, frames)` | The activity begins. `frames` is none if it's open, so keep its number for `mark_done` |
| `:finished(actor, action, number)` | Its script goes on. This opens that turn |
| `:cut_short(actor, action, number)` | Its script is stopped or restarted first. That's at the stop block, at the round's end for a broadcast, or at the top of the next frame for a call between frames. Several come in turn order, and a clone's come just before its deletion |

So put a speech bubble up at `:begun`, and take it down at either of the others.

**A line** is an activity's optional last argument, and all the characters and clones share it. If it has an activity under way, or anyone waiting, the script joins the back and ends its turn. If it's free when a frame starts, the first in it begins at its turn in that frame. A script that's stopped or restarted leaves the line, with no event.

A script in an activity or a line is running, so it holds up a waiting broadcaster. Unless it goes on in the next frame, it's explained like this:

| Status | Text |
|-|-|
| `:in_timed_activity(frames)` | Cat's "greet" is waiting 2 more frames for "say" to finish. |
| `:in_open_activity` | Dog's "bark" is waiting for "woof" to finish. |
| `:in_line(line, number)` | Dog's "chat" is number 2 in line for "talking", which Cat's "chat" is using. |

## Numbers from your world
**Questions** are a third type of your own, as in `Story<Action, Condition, Question>`, and the blocks whose names end in `_asked` take one. The type says how your world answers, and `play_frame_in` doesn't compile without that. The world has had all the earlier events, and may change, as it does for a random number. An answer below 0 counts as 0. If you have no conditions, write `turns.NoCondition` for theirs.

```stet fragment
type Question = roll(Int)

Question is turns.Answerable<Garden> {
  fn answer(self, _actor: turns.Actor, edit garden: Garden) -> Int {
    match self {
      :roll(sides) => garden.dice.below(sides) + 1
    }
  }
}
```

## Changing stages
To play a story that you've added to or rebuilt, stop the old stage, play it out, and follow it.

```stet fragment
stage.stop_all()
while stage.is_running() {
  for event in stage.play_frame() { show(event) }  // These take down the bubbles and the clones.
}

stage = turns.Stage.new(story, follows: stage)
stage.start()
```

The new stage numbers its activities and clones on from the old one's, so a late `mark_done` for an old sound does nothing. A stage that follows none numbers them from 1.

- **A rebuilt story needs fresh handles.** Those are the values that a story gives you for its characters, messages, lines and scripts, so get them from it again. An old handle that's in range is taken for whatever now has its place, with no warning.
- **Nothing else carries over,** so give `max_clones` and `pass_limits` again if you have your own.
- **Don't play on with the old stage, or follow it twice.** It's unchanged, and its numbers are taken as they stand when it's followed, so any that it gives out later would clash. So would those of two stages that follow the same one.

## What's proved
Stet's prover has checked that these hold for any story, after any calls on its stage. It does that for the action, condition, question and world types in this project, and doesn't do it again for yours. The claims are in turns.stet, proved.stet and src/, and the words that they use are defined in src/terms/.

As you build a script, its blocks are turned into a flat list of simple *instructions*, which is what a turn runs. Most blocks make one, and a loop or a branch makes one or two besides those of its body. The proofs are about those instructions, and those about turns are about one round.

**Turns**
- A round always ends, whatever loops the scripts have, even in an `all_at_once`, as long as your `World`'s methods and your questions' `answer` return. That doesn't mean that it ends soon, or fits in memory: see "Speed and limits".
- No script of a character or clone gets two turns in a round. Turns go in one order: the characters, and then the clones by number.
- A script that's ready when a round begins gets its turn, unless it's stopped. It can only be stopped if a ready script could get, in that turn, to a `stop_all`, or to a `stop_other_scripts` or `delete_this_clone` of the same original or clone. So in a story without those blocks, nobody ever loses a turn. "Could get to" is meant generously: a stop block inside an `if_then` counts, whatever your world would answer, and so does one after a loop in an `all_at_once`, however many passes are left.
- A script gets no turn while it's stopped, finished, or waiting for frames to pass or listeners to end. One that's in a line gets none until it's first and the line is free.
- Each round takes one frame off a `wait` or a timed activity, unless its script is stopped or restarted.

**All at once**
- Putting blocks inside `all_at_once` doesn't add, drop or reorder any of them. All that it can change is whether a loop is set to run at once.
- No loop goes on in a turn that has had its share, by the frame's own count of steps. The first pass to end after that ends the turn.
- Whatever its loops are, a turn adds no more events than its share (or 1, if that's 0), and one for each of its script's instructions. That leaves out scripts with a `stop_all`, `stop_other_scripts` or `delete_this_clone`, since those report all that they end.
- A script that has run out of time is still ready, so all that's said under "Turns" holds for runaways and for everyone after them.

**Broadcasts**
- When a message arrives, each of its listeners on stage starts from the top, and no other script does. A broadcast from outside arrives at once.
- A script that waits for listeners goes on only after its message has arrived and all of them have ended, so that none is running. It's then ready, unless it's stopped or restarted itself. A later broadcast may have started them afresh by the time it takes its turn.

**Activities**
- Each activity that has begun is either still under way, with its script in it, or has ended exactly once, as finished or cut short. Its end is never reported twice, and no two activities have the same number.
- A turn stops at an activity's block, and waiting in line doesn't take a script past it. Once the activity has begun, the script gets no turn until its frames are up or it's marked as done, and that turn reports the script's own activity as finished. It can't be reported as finished any sooner.
- `mark_done` takes effect just if a script is in that open activity and it hasn't been marked yet. It touches no other script, and otherwise changes nothing.

**Lines**
- A line never has two activities under way.
- A script joins a line behind everyone who's in it, and never begins an activity in a line while anyone is waiting ahead of it.

**The green flag**
- Whatever was played before, `start` leaves only the originals on stage. Their `:started` scripts are about to start from the top, their other scripts haven't started, and none has any restarts.

**Playing to the end**
- `is_running()` is true just if a script is running or an event is waiting to be reported.
- Once it's false, the frames have returned the end of every activity that this stage began, and the deletion of every clone that they announced and that's no longer on stage.

**Changing stages**
- Every number in a stage's `:begun` and `:cloned` events is above all those that the stage it follows had used by then, and those of the stages before that.

**Clones**
- A script has at most one running instance for each character or clone, and nobody is on stage twice.
- There are never more clones than the pool holds, and a clone is only refused if the pool is full. A deleted clone keeps its place in the pool until the round ends.
- Once a clone's `:deleted` event is out, no later event of any frame names it, and `actors()` never lists it again.

**Panics**
- No index, conversion or sum in the package can go out of range. Playing a story and explaining it never panic, apart from the cases under "What panics".

## What's only tested
The tests check these rules, but no proof does.

- **Blocks.** The instructions do what their blocks say. A loop makes the right number of passes, a branch goes the right way, a stop block stops the right scripts, a clone block asks for a clone, and a `broadcast` block sends its message. After a `wait` or a pass, a script picks up at the right instruction.
- **Frames.** A frame plays exactly one round, and returns the right events in the right order. A cut comes in the frame that "Activities and lines" promises.
- **All at once.** The right loops run at once, and their turns end in the four cases that are listed, and no sooner. The frame's count of passes, which each share comes from, is right. A script does and asks the same things in the same order with the block as without it.
- **Clones.** A new clone sets the right scripts going.
- **Your world.** It has had the earlier events whenever it's asked. A question is asked once each time, and its answer is used as described.
- **Lines.** A line keeps moving. The first in a free line does begin, and nobody waits at a line that's empty and free.
- **Explanations.** They're true, with their counts, their senders and who has run out of time. Nothing from an earlier play shows up in them later.
- **Changing stages.** The numbers go on with no gap, and nothing else carries over.
- **The first story.** It runs in a separate project and prints what's shown. It also releases there, with or without `must only panic explicitly` (test/importer.sh).

Besides hand-written examples, the tests play five thousand random stories on both the package and a slow, plain model (tests/model.tests). Between them they have activities, lines, questions, all-at-once blocks, small allowances and changes of stage. They compare every frame, and after each one, the explanation of every script on stage, word for word. A thousand random scripts are also played with and without their all-at-once blocks.

To check all this yourself, run `stet prove --thorough` and `stet test --thorough --scripts` in this folder. The proofs take about ten minutes the first time.

## What panics
The mistakes below are caught at run time, and cause a panic. A program that says `must only panic explicitly` has nothing to prove about a handle, except that the script it passes to `explain` is the actor's. It can test that with `script.character == actor.character`.
- **A handle from another story.** Use a character, message, line or script only with the story that it came from. `add_script` panics on one that's out of range, even in a block, unless that's inside a `repeat` of 0, whose body is dropped. A stage takes such a handle for one that was added later. One that's in range is taken for this story's.
- **Asking about the wrong character.** `name_of` panics if the character was added after the stage was made, and `explain` panics if the script belongs to another character.
- **A negative wait, length, count or pool size.** Test a child's number with `Size.of` first. Any answer to a question is safe.
- **Running out** of memory, or of numbers, which takes billions of characters, messages, lines or scripts, 2^56 passes in one frame, or 2^63 frames, stops, clones, broadcasts, restarts, activities or waits in a line.
- **Your own code,** if your `World`, a question's `answer` or a condition's `text` panics.

## Speed and limits
A round allocates only its list of events, any copies that your actions need, and room for more activities or longer lines than it has had before. These times are from bench/main.stet, in which every character has eight scripts.

| On stage | Events in a frame | A frame takes about |
|-|-:|-:|
| 12 characters | 36 | 0.4 µs |
| 12 characters and about 300 clones | 811 | 10 µs |
| 2,000 characters and about 100,000 clones | 273,313 | 9 ms |

In an `all_at_once`, 172,800 passes of one action take about 3 ms. With the default limits, 300 runaway clones that each repeat one action make a frame of 2.3 million events, which takes about 0.1 s and 90 MB. Once the allowance is spent, each further runaway still adds its 2,000 steps and the rest of its pass. So lower `least_share` if your pool is far larger: 100,000 of those clones take seconds, and 4 GB.

Explaining every script on the largest of those stages takes a fraction of a second. The exception is a broadcaster whose listeners are all far back among the clones, since `explain` searches the stage for the first three. With 100,000 clones waiting for such a listener, calling `explain` for each takes about 40 s in all. `explanations()` only searches once for each message, and takes under 0.1 s.

Building a story is only slow far beyond a child's. Naming 80,000 messages takes about 6 s, and nesting 4,000 `forever` loops, each in an `all_at_once`, takes about half a minute.
