# Notes

## Rules that must always hold
1. A script is never running twice for the same character or clone. A broadcast starts it over instead.
2. No script gets a second turn in a round.
3. No endless loop, and no crowd of runaways, keeps another script from its turn. Every turn ends, every round ends, and every script that's ready gets its turn unless a stop block or the deletion of its clone stops it first.
4. A script that broadcasts and waits goes on only when all the listeners have finished or been stopped, and then it does go on.
5. Scripts always take their turns in the same order.
6. There are never more clones than the pool holds, and a deleted clone does nothing more.
7. An explanation is true: it names what the script is really waiting for, its counts are right, and it names who really sent the last message.
8. A story that only uses its own handles never panics, apart from the cases that README.md lists under "What panics". Any key press is safe, even if the story names its message after the stage is made.
9. After the green flag, no explanation or status depends on an earlier play, apart from the number in a new clone's name, which is the number in its events.
10. An activity is reported as finished or cut short exactly once, when its script leaves it. No script gets past the block unless its own activity has finished.
11. A line never has two activities under way, and nobody in it is overtaken.
12. An all-at-once block changes only where its script's turns end. Given the same answers from the world, the script does the same blocks in the same order as it would without it.
13. No loop goes on in a turn that has had its share of the frame.
14. A program that plays while the stage is running hears of every cut and every deletion.
15. Clones are numbered across the whole stage as they're made, and activities as they begin. A number is never used again, even after `start`, or by a stage that then follows this one.

## Other rules that a user would notice

### Loops
- Outside an all-at-once block, the last pass of a loop ends the turn too, so a script that ends with a loop finishes a frame after that pass. Where two loops end together, each takes a turn.
- A script that starts over has left any all-at-once block that it was in.
- A wait or a stop inside a `repeat` of 0 doesn't count as being in the `forever` around it, since it can never run.
- A frame's steps include the cuts and deletions at its top, and the passes outside all-at-once blocks. The `:finished` that opens a turn counts towards that turn's share.
- A share only ends a turn at the end of a pass. So a turn that has had its share still does the rest of the pass that it's in, or the first pass of the next loop that it meets.
- A script runs out of time even if the pass that reaches the limit or the share is its loop's last.

### Broadcasts
- Messages' names have to match exactly, so "Go" and "go" are two messages. So do lines' names, and a line has nothing to do with a message of the same name.
- All of a round's broadcasts of a message are one arrival, and each broadcast from outside is one.
- A broadcast reaches whoever is on stage when the round ends. That includes a clone made later in that round, and a listener that `stop_other_scripts` stopped in it. Only `stop_all` cancels a broadcast.
- A restart isn't a stop, and a broadcaster's listeners must all be done at once. So if the message is broadcast again, the broadcaster waits until none of them is running, including those that had already finished once. Restarts that keep coming, or two listeners that take turns at being slow, can hold it up for good. But if the last of them ends in the round of that broadcast, it goes on as they start afresh.
- A script that broadcasts its own message and waits starts over, and never gets past that block.

### Activities, lines and questions
- An activity is under way until it's reported as finished. So it still holds its line, and can still be cut short, after its frames are up or the program has said that it's done.
- The cuts and deletions from calls between two frames are reported at the top of the next, in turn order across all the calls. Such a cut frees its line at once.
- If the first in a free line is stopped before its turn comes, the second begins in the next frame.
- A timed activity's length of 0 counts as 1. If the script has to wait in line, the world is only asked for the length when the activity begins.
- An answer from the world that's above 2^56, the most that a wait or a count can be, counts as 2^56.

### Explanations
- A running script's restart isn't counted if it hadn't yet had a turn since it last started.
- When a listener starts over straight after `stop_other_scripts` stopped it, its count of restarts goes on from what it was, even if it hadn't had a turn. After another frame, `stop_all` or `start`, it counts from 0. For a waiting broadcaster, the stop is still the listener's ending.
- An explanation says that a listener "is in a forever loop" only once a turn has taken it into the loop. Otherwise it says how often the listener has started over, if that's twice or more.
- The first in a free line is explained as ready, and still counts as number 1 for those behind it.
