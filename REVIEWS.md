# Reviews

## 2027-01-09, of 0d28d77
**No bug found.** Four gaps that README.md or NOTES.md already names could hurt a user, and are listed below.

### What was tried
All of it was through a built program in a separate project.
- 60,000 random stories, against a new model that was written from README.md and NOTES.md. They used every block, small pools and pass limits, and green flags, stop signs, broadcasts and `mark_done` between frames. Every event, status and count of restarts matched. The explanations' words were only read by eye, in a few stories.
- A listener that keeps restarting, one that waits for its own message, a line inside an `all_at_once`, an activity of 2^56 frames, and empty or odd names.
- 100,000 clones in one line, and waiting for one listener. 20 million frames of clones, activities and restarts stayed within 13 MB.
- Runaway loops in an `all_at_once`, in one script and in a full pool of clones.

### For the owner to decide
Square brackets hold the body of an `all_at_once`. The stage has its default pool and limits, unless it says otherwise.

1. **Runaway clones can freeze the program, or use up its memory.** The pass limits are for each turn, and nothing limits a frame. Every script does get its turn, but children would see the whole story hang, and `explanations()` says nothing about it. Should a frame have a limit too, or should the defaults be lower?

   | 300 clones each run | One frame |
   |-|-|
   | [forever (move, if at the edge (delete this clone))], and never reach the edge | 75 million events, 1.4 to 3.4 s, 4 GB |
   | [repeat until something that never happens (move, turn)] | 150 million events, 2.4 to 6.6 s, 8 GB |
   | [repeat 1,000,000,000 of nothing] | 9 s |
   | [repeat 1,000,000,000 (move)] | Stopped by hand at about 10 GB. Ten clones took 5.3 GB, so 300 would need some 160 GB |

   The limits count passes and not events, so a longer body costs more. One script's [repeat 1,000,000,000 (move, turn, say)] took up to 1.4 s and 1.9 GB a frame.
2. **A block that does nothing can make a `forever` 250,000 times faster.** [forever (move)] moves once a frame. Each of these moves 250,000 times a frame, so a character would vanish from the screen. Is that wanted? It's part of the open question in NOTES.md.
   - [forever (move, if a key is down (wait 1))], while the key is up.
   - [forever (move, wait until something that's already true)].
   - [forever (move, delete this clone)], run by an original, which passes over that block.
3. **A handle from another story can be taken for this one's, with no warning.** A script that broadcast another story's "bye" started this story's listeners for "go", since each was its story's first message. A program that rebuilds its story after each edit, and keeps an old handle, could meet this.
4. **Calling `explain` for each of a huge crowd is slow.** With a larger pool, and 100,000 clones waiting for a listener that's last on stage, it took 36 s in all, where `explanations()` took 46 ms. With 300 clones it took under 1 ms.
