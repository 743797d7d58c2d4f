# Notes

## Open questions about the spec
- **Should a narrow ending's frames be as wide as their titles?** A page of one-column characters has always had spaces inside them, up to the 12 columns of "Your attempt". But the ticket on wide strips shows `|a·b·c·defgh|` and `|abcdefgh   |`, which are 11 wide. Here both hold: the frames are widened unless the attempt is filled out with `·`.

## Rules that must always hold
1. Every character of the page is on exactly one strip, and every strip is in exactly one hand.
2. A join that reads correctly never costs us tape, whichever of two identical strips we use. A wrong one costs one length, and is never taped.
3. Until my strip is taped or the match is over, the others see only the rows that I read aloud. An offer only ever reads out the row that I named.
4. What we've taped stays taped, and never stops us from restoring the page.
5. Nobody moves out of turn. No tape is risked, and no match is given up or handed in, unless more than half of a proposal's voters said yes to that very proposal. Nobody's leaving or coming back ever carries one.
6. A player who drops out doesn't hold up the rest, and can come back to the same strips.
7. The layout always has every strip exactly once, and never parts or reorders what's taped.
8. What's handed in is exactly the layout that most voters agreed to. It restores the page just when it reads as the page, whichever identical strips it uses. Giving up or running out of tape never does.
9. Until the match ends, the layout gives away nothing about a hidden row or the true order.
10. A `lay` that moves something, followed at once by `undo`, leaves the layout exactly as it was.
11. `undo` never uses a turn or any tape.
12. Every letter stands over its own strip in every row, and no width gives away anything about a hidden row.
13. Someone who is connected and only thinking never loses their place at a table.
14. Folding never adds a blank row, and loses nothing but spaces.

## Other rules
**The page**
- A player's `page` is refused at once, and their next line is a command. From the host, or someone at no table, the text is read up to its dot, even if it's then refused.
- It has at most 100 rows and 32 KiB, and needs a column for each player.
- A line of over 80 characters is folded at the last space that follows some of that row's text, and otherwise after 80 characters. A row of nothing but spaces that this makes is left out.
- Tabs and other kinds of space become plain spaces, accents are composed, and trailing spaces and the blank lines above and below are dropped. A control or invisible character gets the page refused, unless it's part of an emoji, or of a letter that isn't Latin, Greek or Cyrillic.
- A byte order mark that's the page's very first character is dropped, and isn't counted in any position or in the 32 KiB.
- The refusal names the first control or invisible character by its code, line and position, and never prints it. Lines count from 1 as they were sent, blank ones too. Positions count characters from 1, with a tab as one, and a joiner or a selector has the position of the letter that it follows.
- A character is what a reader sees as one, such as a letter with its accent, or an emoji. One that's over eight columns wide gets the page refused. To put a lone dot on the page, follow it with a space.
- Look-alikes differ, such as Latin a and Cyrillic а, or two emoji or Persian letters that differ only by a joiner. Mixing up such strips can cost tape.
- The table is told the page's width and its number of rows.
- Strips are one to four characters wide: the narrowest that makes at most four strips a player, or else four wide. Hands differ by at most one strip.

**Drawing**
- A strip is as wide as the widest of its rows that the viewer can see, or if they can see none, a column for each character. Its letter stands over its first column, a narrower row is filled on the right with `·`, and a hidden row is all `░`.
- The original gets no `·`, and nor does a row that's quoted in a `read`, an `ask` or an `offer`. A restored page that would need any is drawn as the original is, without letters.
- Where two strips' characters would be drawn as one, such as an emoji and a lone skin tone, that row has a zero-width space between its strips.

**A match**
- The host knows the page, and so only watches. Three to six others play.
- Each match is shuffled afresh, so one says nothing about the order of the next.
- The team starts with two lengths of tape, and one more for every six strips. Correct joins use none. There's no limit on time.
- Turns go in the order of joining. A refused command doesn't use the turn.
- Anyone may propose any two strips. A join is refused for free if an edge is already taped, if both strips are in one piece, or if it has already proved wrong.
- A join that reads correctly, but would make the page impossible to finish, is a dead end. It isn't made, and costs neither tape nor the turn. On the page A B C B, once A is taped to one B, taping the *other* B to C is one.
- A vote that names anything but the open proposal is refused, and so is a bare `yes` or `no`. The prompt and these refusals give the lines to type.
- A `resign`, a join and a question have no number. So a slow vote counts for the same proposal made again, and a slow offer answers a newer question about the same row. Earlier votes don't carry over.
- `skip` names nobody, so a slow one ends the next player's turn, and withdraws their proposal.
- A proposal's voters are the players who have been connected at any time since it was made, so a player who is left alone can still play on. A vote stays counted after its voter leaves.
- A proposal is carried when more than half of its voters have said yes. It's dropped once its yeses and the connected players who have yet to vote come to half of its voters or fewer, so it's dropped if everyone leaves.
- Proposing counts as a yes, and a vote can be changed until the proposal is decided. A dropped proposal uses the turn, and so does withdrawing it with `pass`.
- Players answer questions, and the server never does.
- A question is open until the next is asked, or its strip's right edge is taped. Each player but the asker may offer once. A plain `look` and a rejoin repeat it, to anyone at the table.
- An offer that names no row, or another than the question's, is refused, and the player may still offer. The question and these refusals give the form to type.
- `say` isn't censored, so keeping your strips out of it is a matter of honor.
- After a match, the table stays together, and the host may supply another page.

**The layout**
- It starts in letter order. A plain `look` and a rejoin give its `Layout:` line, to anyone at the table.
- `lay` leaves the first piece named where it is, and moves the others to follow it, in the order named. The rest keep their order. Naming any strip of a taped piece moves the whole piece.
- `lay` costs nothing, and everyone is told who did it and the new order, even if that's the same as before.
- `lay` is refused from the host, and while a `submit` is open. It's also refused if it names fewer than two strips, an unknown or repeated strip, or strips of one piece in the wrong order or with another piece's strip between them.
- When a join is taped, its right piece moves to follow its left piece, and the new order isn't announced. A wrong join or a dead end moves nothing.
- `undo` takes back the latest `lay` that hasn't been taken back, whoever made it. It costs nothing, and everyone is told who did it and the new order. There's no redo.
- A match remembers the last 10 `lay`s that haven't been taken back, and forgets older ones for good. One that was refused, or moved nothing, doesn't count. A new match has none.
- `undo` gives the order from before that `lay`. Each join that's been taped since moves its right piece to follow its left piece there too, in the order of taping, so an `undo` may move nothing.
- `undo` is refused from the host, when no match is on, while a `submit` is open, if anything follows the word, and if there's no `lay` to take back.
- `submit` proposes the layout as it stands when the line arrives, even if someone has only just changed it.
- `submit` is a proposal like any other, and shows everyone the layout as they may see it. These are numbered from 1 in each match, and a vote has to name the number. A refused `submit` takes no number.
- A `submit` that's carried uses the turn and no tape, and ends the match: "The page is restored" if the whole layout reads as the page, and otherwise "The attempt is handed in".
- Every ending but a restored page shows the layout beside the original, counts its right pairs and names the wrong ones. Two neighbors are right if they read correctly as a join, so with identical strips, a wrong attempt can have no wrong pair. "Joins made" counts only what was taped.

**The limit on turns**
- `start 20` gives that match 20 turns, and a plain `start` has no limit. Anything but a whole number from 1 to 999, in plain digits, is refused.
- Turns are counted as the ending counts them, so a missed turn or a dead end is free, and one that the host skips isn't.
- The board, and everyone's prompt for a turn, give the turns left, which never go below 0.
- At 0, `read`, `ask` and `tape` are refused, and the prompt says what can still be done. Turns still go round for `submit`, `resign` and `pass`, and the ending counts those too. Offers, `lay` and `undo` still work.

**Connections**
- Nobody joins during a match. A player who leaves one keeps their seat until it ends, and misses their turns. Their strips stay hidden, and can still be taped.
- Between matches, a player who leaves loses their seat. The host's place is kept as long as the table is. Rejoining closes the earlier connection.
- Someone at a table whose machine stops taking what's sent has left, by the limits in README.md, even if it's only a client that has stopped reading.
- A table goes when everyone has left it, but one with a match on is kept for an hour, even if memory is short. There are at most 1,000 tables, and when all are taken, a new one replaces the match that was abandoned longest ago.
- There's no quota of tables. One machine can take them all, or fill a small server's memory with abandoned matches (about 120 of the largest in 64 MB), so that nobody can start one for an hour.
- A name is up to 20 visible letters or digits, and is unique at its table whatever its case. Each letter may be followed by up to four vowel marks or accents, which are counted as they're typed, and not toward the 20. A mark can't begin a name or follow a digit, and one that encloses its letter is refused.
- A line has at most 4,096 bytes.
- A wrong code or key closes the connection. So does falling 512 KiB behind, or ten minutes' silence before sitting down at a table.
- While memory is short, new tables, pages and matches are refused. So is joining, rejoining or doing anything at a table where someone is over 8 KiB behind, until they catch up or are dropped.
- After a burst of 100 commands, a client is slowed to ten a second.
