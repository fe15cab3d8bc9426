# Notes

## Open questions
- **Does a restart count as being stopped?** We say no. If a listener is restarted while a broadcaster waits for it, the broadcaster goes on waiting, since the listener's work isn't done. A listener that keeps starting over can therefore hold a broadcaster up for good, and the explanations say so.
- **How many rounds are in a frame?** We say one. A program that wants a faster story plays several frames between drawings.
- **When does a broadcast arrive?** We say at the end of the round. All of its listeners then start in the same frame, wherever they stand in the order, and a loop that keeps broadcasting can't take a listener's turn away.

## Rules that must always hold
1. A script is never running twice for the same character or clone. A broadcast starts it over instead.
2. No script gets a second turn in a round.
3. An endless loop never keeps another script from its turn. Every turn ends, every round ends, and every script that's ready gets its turn unless it's stopped first.
4. A script that broadcasts and waits goes on only when all the listeners have finished or been stopped, and then it does go on.
5. Scripts always take their turns in the same order.
6. There are never more clones than the pool holds, and a deleted clone does nothing more.
7. An explanation is true: it names what the script is really waiting for, or who really restarted it.
