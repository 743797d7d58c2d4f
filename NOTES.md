# Notes

## Rules that must always hold
1. **Strips.** Every character of the page is on exactly one strip, and every strip is in exactly one hand.
2. **Folding.** Folding a long line never adds a blank row, and loses nothing but spaces.
3. **Fair joins.** A join that reads correctly never costs us tape, whichever of two identical strips we use. A wrong one costs one length, and is never taped.
4. **Lasting joins.** What we've taped stays taped, and never stops us from restoring the page.
5. **Secrecy.** Until my strip is taped or the match is over, the others see only the rows of it that I named in a `read` or an `offer`. Until the match is over, neither the layout nor any width gives away anything about a hidden row or the true order.
6. **Turns.** Nobody moves out of turn.
7. **Votes.** No tape is risked, no match is given up and no layout is handed in, unless more than half of a proposal's voters said yes to that very join, resignation or layout. Nobody's leaving or coming back ever carries a proposal.
8. **The layout.** It always has every strip exactly once, and never parts or reorders what's taped.
9. **Undo.** `undo` never uses a turn or any tape. A `lay` that moves something, followed at once by `undo`, leaves the layout exactly as it was.
10. **Endings.** A layout that's handed in restores the page just when it reads as the page, whichever identical strips it uses. Giving up or running out of tape never does.
11. **Letters.** Every letter stands over its own strip in every row.
12. **Keeping a place.** A player who drops out doesn't hold up the rest, and can come back to the same strips. Someone who is connected and only thinking never loses their place at a table.

## Other rules
SPEC.md and README.md give the rest.

**The page**
- A player's `page` is refused at once, and their next line is a command. From the host, or someone at no table, the text is read up to its dot, even if it's then refused. To put a lone dot on the page, follow it with a space.
- A page has at most 100 rows and 32 KiB, and needs a column for each player. The table is told its width and its number of rows.
- A character is what a reader sees as one, such as a letter with its accent, or an emoji. One that's over eight columns wide gets the page refused.
- A line of over 80 characters is folded at the last space that follows some of that row's text, and otherwise after 80 characters.
- Tabs and other kinds of space become plain spaces, accents are composed, and trailing spaces and the blank lines above and below are dropped. So is a byte order mark that's the page's very first character, which isn't counted in any position or in the 32 KiB.
- A control or invisible character gets the page refused, unless it's part of an emoji, or of a letter that isn't Latin, Greek or Cyrillic. The refusal names the first by its code, line and position, and never prints it. Lines count from 1 as they were sent, blank ones too. Positions count characters from 1, with a tab as one, and a joiner or a selector has the position of the letter that it follows.
- Strips are one to four characters wide: the narrowest that makes at most four strips a player, or else four wide. Hands differ by at most one strip, and each match is shuffled afresh.

**Drawing**
- A strip is as wide as the widest of its rows that the viewer can see, or if they can see none, a column for each character.
- The original gets no `·`, and nor does a row that's quoted in a `read`, an `ask` or an `offer`. A restored page that would need any is drawn as the original is, without letters.
- An ending's frames are widened to their titles, unless the attempt is filled out with `·`.
- Where two strips' characters would be drawn as one, such as an emoji and a lone skin tone, that row has a zero-width space between its strips.

**Turns and questions**
- Turns go in the order of joining. A turn is used by a `read`, an `ask`, a `pass`, a `skip` or a proposal that's decided, but not by a refused command, a missed turn or a dead end. There's no limit on time.
- A limit on turns is a whole number from 1 to 999, in plain digits, and is for that match alone. The board and every prompt for a turn give the turns left, which never go below 0. At 0, the prompt says what can still be done: turns go round for `submit`, `resign` and `pass`, and the ending counts those too.
- Players answer questions, and the server never does. Each player but the asker may offer once, until the next question is asked or this one's strip has its right edge taped. A plain `look` and a rejoin repeat the open question, to anyone at the table.
- An offer has to name the question's row. Otherwise it's refused, and the player may still offer. The question and these refusals give the form to type.

**Joins**
- The team starts with two lengths of tape, and one more for every six strips.
- Anyone may propose any two strips, even those of a player who is away. A join is refused for free if an edge is already taped, if both strips are in one piece, or if it has already proved wrong.
- A join that reads correctly, but would make the page impossible to finish, is a dead end. It isn't made, and costs neither tape nor the turn. On the page A B C B, once A is taped to one B, taping the *other* B to C is one.

**Votes**
- A vote has to name the open proposal, and a `submit` is named by its number, which counts from 1 in each match. A refused `submit` takes none. The prompt, and the refusal of any other vote, give the lines to type.
- Proposing counts as a yes. A vote can be changed until the proposal is decided, and stays counted after its voter leaves, but doesn't carry over to another proposal.
- A proposal is dropped once its yeses and the connected players who have yet to vote come to half of its voters or fewer. A `pass` or a `skip` withdraws it.

**The layout and `undo`**
- The layout starts in letter order. A plain `look` and a rejoin give its `Layout:` line, to anyone at the table.
- `lay` leaves the first piece named where it is, and moves the others to follow it, in the order named. The rest keep their order, and naming any strip of a taped piece moves the whole piece. It's refused if it names fewer than two strips, an unknown or repeated strip, or strips of one piece in the wrong order or with another piece's strip between them.
- When a join is taped, its right piece moves to follow its left piece, unannounced. It does so in the orders that `undo` goes back to as well, so an `undo` may move nothing.
- `undo` gives the order from before the latest `lay` that hasn't been taken back. A `lay` that moved nothing doesn't count, nor does one from an earlier match, and one that has dropped out of the last 10 is forgotten for good. There's no redo, and nothing may follow the word.
- After a `lay` or an `undo`, everyone is told who did it and the order, even if that's the same as before. Both are refused while a `submit` is open.
- `submit` proposes the layout as it stands when the line arrives, and shows it to everyone as they may see it.

**The ending**
- A layout that's handed in uses no tape. The ending says "The page is restored" or else "The attempt is handed in". Its "Joins made" counts only what was taped.
- Every ending but a restored page counts the layout's right pairs and names the wrong ones. Two neighbors are right if they read correctly as a join, so with identical strips, a wrong attempt can have no wrong pair.
- The table then stays together, and the host may supply another page.

**Tables and connections**
- A name is up to 20 visible letters or digits, and is unique at its table whatever its case. Each letter may be followed by up to four vowel marks or accents, which are counted as they're typed, and not toward the 20. A mark can't begin a name or follow a digit, and one that encloses its letter is refused.
- Nobody joins during a match. A player who leaves one keeps their seat until it ends, and misses their turns. Between matches, a player who leaves loses their seat. The host's place is kept as long as the table is. Rejoining closes the earlier connection.
- A table goes when everyone has left it, but one with a match on is kept for an hour, even if memory is short. There are at most 1,000 tables, and when all are taken, a new one replaces the match that was abandoned longest ago.
- A line has at most 4,096 bytes. After a burst of 100 commands, a client is slowed to ten a second.
- A wrong code or key closes the connection. So does falling 512 KiB behind, or ten minutes' silence before sitting down at a table. A client that stops reading counts as a dead connection.
- While memory is short, new tables, pages and matches are refused. So is joining, rejoining or doing anything at a table where someone is over 8 KiB behind, until they catch up or are dropped.

**Limits that can catch a team out**
- If the host is away, an idle player stops the match.
- Two players who `undo` one mistake also take back the `lay` before it.
- A `start` after a refused page deals the page before it.
- A slow line can land on the next thing. A vote on a join or a `resign` counts for the same proposal made again, an offer answers a newer question about the same row, and a `skip` ends the next player's turn.
- `say` isn't censored, so keeping your strips out of it is a matter of honor.
- Names can look alike. So can strips that differ, such as Latin a and Cyrillic а, or two emoji or Persian letters that differ only by a joiner, and mixing those up can cost tape.
- A big enough flood, or a server with almost no memory left, can cut off players who are reading.
- One machine can fill a small server's memory with abandoned matches (about 120 of the largest in 64 MB), so that nobody can start one for an hour.
