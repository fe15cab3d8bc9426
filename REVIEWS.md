# Reviews

## 2027-01-09, of 0d28d77
**No bug found.** Four gaps that README.md or NOTES.md already names could hurt a user, and are listed below.

### What was tried
All of it was through a built program in a separate project.
- 60,000 random stories, against a new model that was written from README.md and NOTES.md. They used every block, small pools and pass limits, and green flags, stop signs, broadcasts and `mark_done` between frames. Every event, status and count of restarts matched. The explanations' words were only read by eye, in a few stories.
- A listener that keeps restarting, one that waits for its own message, a line inside an `all_at_once`, an activity of 2^56 frames, and empty or odd names.
- 100,000 clones in one line, and waiting for one listener. 20 million frames of clones, activities and restarts stayed within 13 MB.
- Runaway loops in an `all_at_once`, in one script and in a full pool of clones.

### For the owner to decide
Square brackets hold the body of an `all_at_once`. The stage has its default pool and limits, unless it says otherwise.

1. **Runaway clones can freeze the program, or use up its memory.** The pass limits are for each turn, and nothing limits a frame. Every script does get its turn, but children would see the whole story hang, and `explanations()` says nothing about it. Should a frame have a limit too, or should the defaults be lower?

   | 300 clones each run | One frame |
   |-|-|
   | [forever (move, if at the edge (delete this clone))], and never reach the edge | 75 million events, 1.4 to 3.4 s, 4 GB |
   | [repeat until something that never happens (move, turn)] | 150 million events, 2.4 to 6.6 s, 8 GB |
   | [repeat 1,000,000,000 of nothing] | 9 s |
   | [repeat 1,000,000,000 (move)] | Stopped by hand at about 10 GB. Ten clones took 5.3 GB, so 300 would need some 160 GB |

   The limits count passes and not events, so a longer body costs more. One script's [repeat 1,000,000,000 (move, turn, say)] took up to 1.4 s and 1.9 GB a frame.
2. **A block that does nothing can make a `forever` 250,000 times faster.** [forever (move)] moves once a frame. Each of these moves 250,000 times a frame, so a character would vanish from the screen. Is that wanted? It's part of the open question in NOTES.md.
   - [forever (move, if a key is down (wait 1))], while the key is up.
   - [forever (move, wait until something that's already true)].
   - [forever (move, delete this clone)], run by an original, which passes over that block.
3. **A handle from another story can be taken for this one's, with no warning.** A script that broadcast another story's "bye" started this story's listeners for "go", since each was its story's first message. A program that rebuilds its story after each edit, and keeps an old handle, could meet this.
4. **Calling `explain` for each of a huge crowd is slow.** With a larger pool, and 100,000 clones waiting for a listener that's last on stage, it took 36 s in all, where `explanations()` took 46 ms. With 300 clones it took under 1 ms.

## 2027-01-09, of 7edb26f
**No bug found.** This review looked where the one above didn't. It adds two gaps, and that review's four are still open.

### What was tried
All of it was from separate projects that import the package.
- **The explanations' words.** In 40,000 random stories, an action marked every block, and a watcher worked out each sentence from those marks, without running the scripts. All 10 million explanations matched, with their counts, senders, places in line and remarks in brackets, and so did which ones `explanations()` listed. A script that was told that it "takes a turn in the next frame" took one unless it was stopped, and one that was waiting for frames, listeners, an activity or a line took none.
- **Replays,** in 5,000 stories each. A second green flag played like a new stage's first, apart from the numbers of clones and activities and the last play's cuts and deletions. A copy of a stage, saved in mid-play and put back later, went on exactly as the original did.
- **Other targets.** 300 stories gave the same events and words as JavaScript and as Wasm as they did natively. Waits and lengths of 2^56 stayed exact there.
- **A caller's own types.** Recursive actions, conditions and questions, floats, `Frozen`, questions with `NoCondition`, and a `const` script used both inside and outside `all_at_once`. A caller with `must only panic explicitly` released with activities, lines, questions, `all_at_once`, `explain` and `mark_done`.
- **Older versions.** The demo from before `all_at_once` prints the same, and the benchmark is as fast, to within this machine's noise.
- **Size.** 200,000 blocks in a row, of each kind that takes a body, build in under 0.1 s. Building is only slow far beyond a child's story: 80,000 messages took 6 s, and 4,000 nested [forever (…)] took 32 s.

One sentence in README.md isn't quite true, though it does no harm: `add_script` doesn't panic on another story's handle inside a `repeat` of 0.

### For the owner to decide
Both follow from the documented rules, but a program that's written the way README.md shows would meet them with no warning.

5. **The example's loop loses the stop sign's events.** Cat has "greet" (started: clone myself, timed "say" for 60). Play it with `while stage.is_running()`, as README.md and the demo do, and call `stop_all()` after frame 2. `is_running()` is false at once, so the loop ends, and the program never gets `:cut_short` or `:deleted`. The speech bubble and the clone stay on the screen until something plays another frame, which does report both. Should `is_running()` stay true while events are waiting, or should README.md say to play one more frame?
6. **A new stage uses the old one's activity numbers again.** README.md says to make a new stage after adding to a story. Dog's open "woof" is #1 on the first stage. Add "quiz" (hears "quiz": open "ask", say "Well done!"), make a new stage and broadcast "quiz", and "ask" is #1 too. When the old sound ends and the program calls `mark_done(1)`, that returns true, and the next frame says "Well done!" to a child who hasn't answered. Nor is "woof" ever reported as ended, unless the program stops the old stage and plays a last frame on it. Should a new stage be able to carry on from the old one's numbers, or is a warning in README.md enough?
