# Strips of a Letter

This is a server for a cooperative word puzzle, which friends play from their terminals. A host supplies a page of text, and the server shreds it into narrow vertical strips and deals them to three to six players. The players can't see each other's strips, so they read rows aloud and work out together which strips touch. They try to restore the page in as few turns as they can, before their tape runs out. The host knows the page, and so only watches.

## Running it
Build the server, and start it:

    stet build
    tmp/main --listen 127.0.0.1:9000

Everyone then connects with a line-by-line client in a UTF-8 terminal, such as `nc 127.0.0.1 9000`.

The server is meant for people who trust each other. Nothing is encrypted, and there's no quota of tables, so anyone who can reach it can take them all. Matches are kept in memory, and are lost when it stops.

## A short match
Hal is the host, and Ann, Bo and Cy play. Below, `Hal> page` means that Hal types `page`. Your table's code, your keys and your shuffle will differ from these.

Hal opens a table, and supplies a page of two rows. This is his screen:

```text
Strips of a Letter. Type `host NAME`, `join CODE NAME` or `help`.
Hal> host Hal
You are hosting table dxdsneyq. Players type `join dxdsneyq NAME`.
Type `page` to supply the text.
If you're cut off, come back with `rejoin dxdsneyq edb1aa95ab86b08035563ccf9585319b`.
Hal> page
Send the page, and then a line with just a dot.
Hal> Send
Hal> help
Hal> .
* Hal has supplied a page (2 rows, 4 wide).
```

The rest is Ann's screen. The players join with the code that Hal has passed on, and he starts the match. Strips have letters, rows have numbers, and `░` is a row that's hidden from you.

```text
Strips of a Letter. Type `host NAME`, `join CODE NAME` or `help`.
Ann> join dxdsneyq Ann
You are at table dxdsneyq. Host: Hal. Players: Ann.
If you're cut off, come back with `rejoin dxdsneyq c45f2dfb7b1b8aaf8dfb6d6de35e0a8d`.
Bo> join dxdsneyq Bo
* Bo joins.
Cy> join dxdsneyq Cy
* Cy joins.
Hal> start
* The page is shredded and dealt. Tape it back together! `help` says how.
Held by Bo: C, Cy: D
     C   D
  1 |░| |░|
  2 |░| |░|
Your strips
     A   B
  1 |n| |S|
  2 |l| |h|
Layout: A B C D
Joins to go: 3. Tape left: 2.
* Your turn: `read STRIP ROW`, `ask STRIP ROW`, `tape LEFT RIGHT` or `pass`.
```

Ann reads out a row, and Bo asks who can continue it. Cy offers his strip, and then proposes taping the two together. Ann's yes makes a majority. The join is correct, so it uses no tape, and everyone can now see both strips.

```text
Ann> read B 1
* Ann reads B, row 1: |S|
* It's Bo's turn.
Bo> ask B 1
* Bo asks who can continue B, row 1: |S|  (`offer STRIP 1`)
* It's Cy's turn.
Cy> offer D 1
* Cy offers D, making B D, row 1: |Se|
Cy> tape B D
* Cy proposes taping B to the left of D.
     BD
  1 |Se|
  2 |h░|
* Do you agree to taping B to the left of D? Type `yes B D` or `no B D`.
Ann> yes B D
* Ann votes yes.
* B D fits!
     BD
  1 |Se|
  2 |he|
* Your turn: `read STRIP ROW`, `ask STRIP ROW`, `tape LEFT RIGHT` or `pass`.
```

They could tape the rest, but Ann can guess it. She moves A and C to follow D in the team's layout, and proposes handing that in.

```text
Ann> lay D A C
* Ann lays out D A C.
Layout: B D A C
Ann> submit
* Ann proposes handing in the layout.
     BDAC
  1 |Sen░|
  2 |hel░|
* The players are voting on handing in the layout, with `yes submit 1` or `no submit 1`.
Bo> yes submit 1
* Bo votes yes.
* The proposal is carried.
* The page is restored, after 4 turns. Joins made: 1 of 3. Tape left: 2.
     BDAC
  1 |Send|
  2 |help|
* To play again, the host supplies another page.
```

Had the layout been wrong, the match would have ended with it beside the original. That takes a window about twice as wide as the page.

## How to play
The host types `start`, or `start 20` to allow only 20 turns. These are the commands for a match:

| When | Type | To |
|-|-|-|
| On your turn | `read A 2` | read out row 2 of your strip A |
| | `ask A 2` | ask who can continue a row that's been read out or taped |
| | `tape A F` | propose taping A to the left of F |
| | `submit` | propose handing in the layout, which ends the match |
| | `resign`, `pass` | propose giving up, or do nothing |
| In answer | `offer F 2` | answer a question about row 2, by reading out that row of your strip F |
| | `yes A F`, `no A F` | vote on that join |
| | `yes submit 1`, `no submit 1` | vote on the match's first `submit` |
| | `yes resign`, `no resign` | vote on giving up |
| At any time | `look`, `look A F` | see the board and any open question, or how some strips would read together |
| | `lay D A F` | in the layout, move A and F to follow D |
| | `undo` | take back the latest `lay`, whoever made it |
| | `layout` | see how the layout reads |
| | `say TEXT`, `who`, `help`, `quit` | |
| As the host | `skip` | end a turn that's keeping everyone waiting |
| If you're cut off | `rejoin CODE KEY` | take your place again, with the key that you were given |

**Votes.** `tape`, `submit` and `resign` are proposals. A proposal needs a yes from more than half of its voters, who are the players that have been connected at any time since it was made. So a player who is left alone can still play on.

**Tape.** A correct join is free, and a wrong one uses up a length of tape. The match ends when the whole page is taped, the tape runs out, or the team hands in its layout or gives up.

**The layout** is the team's best attempt, with all the strips in one line. Any player can rearrange it for free. `undo` is free too, and goes back through the last 10 `lay`s, keeping whatever has been taped since. When a match's turns run out, nobody can `read`, `ask` or `tape`, but the team can still work on the layout and hand it in.

**Wide characters.** Each letter stands over its strip's first column. On a page with wide characters, such as Japanese or emoji, `·` fills out a strip's narrower rows, and isn't part of the text.

**Being cut off.** A connection can die without closing, as when a laptop sleeps. If your machine takes nothing for a minute while something is waiting for it, you've left the table, and the others are told within 30 seconds more. That needs the server to run on a system that reports unacknowledged bytes, as Linux and macOS do. With nothing on its way, a dead connection is noticed in about 194 seconds. If you're only thinking, you can take as long as you like.

NOTES.md has the finer rules and the limits.

## What's proved, and what's only tested
NOTES.md lists twelve rules that must always hold. The table says how far each is proved, which means that the compiler has shown it for every input. The proofs don't rule out a panic, which drops the command and ends its sender's connection.

| Rule | What's proved | What's only tested |
|-|-|-|
| 1. Strips | Cutting puts every character of the page on exactly one strip, and adds only spaces. Each strip has one holder. | The host's text is turned into the right rows of characters before it's cut. |
| 2. Folding | Folding a line adds no blank row, and keeps everything but its spaces, in order. | A line is folded in the right place, and all of its rows reach the page. |
| 3. Fair joins | A join costs one length of tape if its two texts are nowhere side by side on the page, and is then not taped. Any other join is free. | Texts are compared byte for byte, and invisible differences are kept out of them. |
| 4. Lasting joins | No join is undone, and there's always a way to finish the page that keeps them all. A new join that the page can be finished with can be proposed while turns are left, and is taped once it's agreed. | When identical strips call for a new order, a search finds one, which is checked on every call. The search's answer passes that check. |
| 5. Secrecy | Others see a row of an untaped strip only once its holder has named it in a `read` or an `offer`. Until the match ends, what's drawn for your seat doesn't depend on the rows hidden from you or on the true order, and that includes the layout and every width. Nor does the outcome of a move, except for the verdict on an agreed join. | Each connection is sent its own seat's view, and nothing more. (Nothing checks whether the time that a reply takes gives anything away.) |
| 6. Turns | A move is made from its sender's own seat. Only an offer, a vote, `lay` and `undo` can come out of turn, and only the host can `skip`. | The right player goes next after a vote or a `skip`, and you only miss a turn if you're away. |
| 7. Votes | Nothing is taped, no tape is used and no match is given up or handed in, unless more than half of the voters said yes to that very proposal. The layout can't change while a `submit` is open. Nobody can cast another's vote, and nobody's leaving or coming back carries a proposal. | A typed vote reaches the rules with the proposal that it named, and the voters are shown the layout that they vote on. |
| 8. The layout | It always has every strip exactly once, and never parts or reorders what's taped. | A `lay` or a join moves each piece to the right place, and the right `lay`s are refused. |
| 9. Undo | `undo` uses no turn and no tape. A `lay` that moves something, followed at once by `undo`, leaves the layout exactly as it was. | A join rearranges the earlier layouts as NOTES.md says. |
| 10. Endings | A layout that's handed in restores the page just if it reads as the page, whichever strips it uses. Giving up or running out of tape never does. | The ending is worded and drawn correctly. |
| 11. Letters | None of this rule is proved. | Every letter stands over its own strip, by Unicode's widths, which a terminal may not follow. |
| 12. Keeping a place | While any player is connected, the match only waits for one who is. A player's seat keeps its key for the whole match, and a rejoin can't take it without that key. | A closed or dead connection is noticed, and a silent one is kept. A key does bring you back, and the host's place needs the host's key. |

A few smaller things are proved too:
- What's dealt is the page that the host last supplied, and that's the original that's given at the end.
- A refused move changes nothing, and a player can always pass on their turn.
- A `read`, an `ask`, a `pass` and a proposal that's decided each use one turn, unless it's a dead end. When no turns are left, nobody reads, asks or proposes a join.
- A proposal with a majority is carried out, and one that would fall short even with a yes from every connected player who has yet to vote is dropped.
- `undo` goes back through the last 10 `lay`s that moved something.

Take everything else as only tested. That includes reading commands and names, telling which connection is which player, the limits, and what happens when memory is short.

## Working on it
`stet prove --thorough` proves the claims, and `stet test --thorough --scripts` runs the tests. Each module's tests are beside it, and many compare it with a slower model on random input. The tests in src/scenes/ play the real server on a simulated network. The scripts in test/ run the built server, to play the largest page and to fill its memory. slow/dead_connections.py times how long real dead connections take to be noticed. It takes four minutes, so run it by hand.

The code is in src/:
- page and shredder make the strips, puzzle and tiling judge joins, and layout moves pieces about.
- game has the turns and the moves, and ballot counts the votes.
- command reads what's typed, and draw, narration and hints word what comes back.
- room is one table, hub is all of them, talk is one connection, and delivery notices when that has died.

Claims are on the types and functions that they describe. The files named `*_proofs.stet` have the lemmas, and the proofs of secrecy.
