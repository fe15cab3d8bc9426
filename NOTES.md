# Notes

## Open questions
- Is a warning enough for a stage that's played on after it has been followed, or that's followed twice? A follower takes the numbers as they then stand, and the earlier stage is unchanged, so neither can know what the other gives out later. Rule 15 only covers the numbers used by then, and README.md says so.

## Rules that must always hold
1. A script is never running twice for the same character or clone. A broadcast starts it over instead.
2. No script gets a second turn in a round.
3. An endless loop never keeps another script from its turn. Every turn ends, every round ends, and every script that's ready gets its turn unless a stop block or the deletion of its clone stops it first.
4. A script that broadcasts and waits goes on only when all the listeners have finished or been stopped, and then it does go on.
5. Scripts always take their turns in the same order.
6. There are never more clones than the pool holds, and a deleted clone does nothing more.
7. An explanation is true: it names what the script is really waiting for, its counts are right, and it names who really sent the last message.
8. A story that only uses its own handles never panics, apart from the cases that README.md lists under "What panics". Any key press is safe, even if the story names its message after the stage is made.
9. After the green flag, no explanation depends on an earlier play, apart from the number in a new clone's name. That's the number in its events, which is never used twice.
10. An activity is reported as finished or cut short exactly once, when its script leaves it. No script gets past the block unless its own activity has finished.
11. A line never has two activities under way, and nobody in it is overtaken.
12. An all-at-once block changes only where its script's turns end. Given the same answers from the world, the script does the same blocks in the same order as it would without it.
13. No loop goes on in a turn that has had its share of the frame, and runaways cost nobody a turn.
14. A program that plays while the stage is running hears of every cut and every deletion.
15. No number from an earlier stage is used again by one that follows it.

## Other rules that a user would notice
- A frame is one round. A program that wants a faster story plays several frames between drawings.
- Outside an all-at-once block, the last pass of a loop ends the turn too, so a script that ends with a loop finishes a frame after that pass. Where two loops end together, each takes a turn.
- Inside one, at any depth, the end of a pass doesn't end the turn, apart from the cases that README.md lists. A script is still inside the block after a wait, and has left it if it starts over.
- A wait or a stop inside a `repeat` of 0 doesn't count as being in the `forever` around it, since it can never run.
- Each turn counts its own passes from 0 for the two pass limits. Only its share depends on the turns before it.
- Every event that a frame returns is one of its steps, including the cuts and deletions at its top, and so is every pass outside an all-at-once block. The `:finished` that opens a turn counts towards that turn's share.
- A share only ends a turn at the end of a pass. So a turn that has had its share still does the rest of the pass that it's in, or the first pass of the next loop that it meets.
- A script runs out of time even if the pass that reaches the limit or the share is its loop's last.
- A broadcast arrives when the round ends, so all of its listeners start in the same frame, wherever they stand in the order.
- All of a round's broadcasts of a message are one arrival, and each broadcast from outside is one. An explanation names the last sender.
- A broadcast reaches whoever is on stage when the round ends. That includes a clone made later in that round, and a listener that `stop_other_scripts` stopped in it. Only `stop_all` cancels a broadcast.
- A restart isn't a stop. If a listener is restarted while a broadcaster waits for it, the broadcaster goes on waiting, for good if the restarts keep coming.
- The listeners must all be done at once. If a message is broadcast again while a script waits for its listeners, the script waits until none of them is running, including those that had already finished once. So two that take turns at being slow can hold it up for good. But if the last of them ends in the round of that broadcast, the script goes on as they start afresh.
- While a script waits for listeners, once its message has arrived twice or more after its own broadcast did, its explanation ends by saying how many more times, and who sent the last.
- Messages' names have to match exactly, so "Go" and "go" are two messages. So do lines' names, and a line has nothing to do with a message of the same name.
- A script that broadcasts its own message and waits starts over, and never gets past that block.
- A deleted clone's place in the pool is free from the next frame.
- Clones are numbered across the whole stage as they're made, and a number is never used again, even after `start`.
- `start` stops everything first, and every script is then explained as after a new stage's first `start`. The stop sign leaves "has finished" and "was stopped".
- Clones that `start` or `stop_all` deletes between frames are reported at the top of the next frame.
- A running script's restart isn't counted if it hadn't yet had a turn since it last started.
- If `stop_other_scripts` stops a running listener, and its message arrives before the next frame, the listener has started over, even if it hadn't had a turn. Its count of restarts goes on from what it was. After another frame, `stop_all` or `start`, it counts from 0. For a waiting broadcaster, the stop is still the listener's ending.
- An explanation says that a listener "is in a forever loop" only once a turn has taken it into the loop. Otherwise it says how often the listener has started over, if that's twice or more.
- Activities are numbered as they begin, across the stage, and a number is never used again, even after `start`. A status holds no activity's number, because of rule 9.
- An activity is under way until it's reported as finished. So it still holds its line, and can still be cut short, after its frames are up or the program has said that it's done.
- An activity that's cut short between frames frees its line at once, though it's reported at the top of the next frame.
- If several calls between two frames cut activities short, the cuts are reported in turn order across all the calls.
- If the first in a free line is stopped before its turn comes, the second begins in the next frame.
- A line that comes free during a frame goes to the first in it in the next frame. If nobody is waiting, the next script to get there begins at once.
- The first in a free line is explained as ready, and still counts as number 1 for those behind it.
- A timed activity's length of 0 counts as 1. If the script has to wait in line, the world is only asked for the length when the activity begins.
- An answer from the world that's below 0 counts as 0. One that's above 2^56, the most that a wait or a count can be, counts as 2^56.
