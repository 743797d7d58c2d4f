# Notes

## Open questions about the spec
- **Does the host play?** Here, no: the host knows the page, so three to six others play.
- **What does "must agree" ask for?** Here, more than half of the connected players have to vote for a join.
- **Who answers "who can continue it"?** Here, the players do, and never the server. An answer reads that row of the offered strip aloud.
- **What if a join reads correctly, but would make the page impossible to finish?** It takes identical strips. On the page A B C B, once A is taped to one B, taping the *other* B to C reads correctly and is a dead end. Here that join isn't made, and costs neither tape nor the turn.

## Rules that must always hold
1. Every character of the page is on exactly one strip, and every strip is in exactly one hand.
2. A join that reads correctly never costs us tape, whichever of two identical strips we use. A wrong one costs one length, and is never taped.
3. Until my strip is taped or the match is over, the others see only the rows that I read aloud.
4. What we've taped stays taped, and never stops us from restoring the page.
5. Nobody moves out of turn, and no tape is risked unless most of us agreed.
6. A player who drops out doesn't hold up the rest, and can come back to the same strips.
