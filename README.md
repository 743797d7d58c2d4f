# Strips of a Letter

This is a server for a cooperative word puzzle, which friends play from their terminals. A host supplies a page of text, and the server shreds it into narrow vertical strips and deals them to three to six players. The players can't see each other's strips, so they read rows aloud and work out together which strips touch. They try to restore the page in as few turns as they can, before their tape runs out. The host knows the page, and so only watches.

## Running it
Build the server, and start it:

    stet build
    tmp/main --listen 127.0.0.1:9000

Everyone then connects with a line-by-line client in a UTF-8 terminal, such as `nc 127.0.0.1 9000`.

The server is meant for people who trust each other. Nothing is encrypted, and there's no quota of tables, so anyone who can reach it can take them all. Matches are kept in memory, and are lost when it stops.

## A short match
Hal is the host, and Ann, Bo and Cy play. Below, `Hal> page` means that Hal types `page`. Your table's code, your keys and your shuffle will differ from these.

Hal opens a table, and supplies a page of two rows. This is his screen:

```text
Strips of a Letter. Type `host NAME`, `join CODE NAME` or `help`.
Hal> host Hal
You are hosting table dxdsneyq. Players type `join dxdsneyq NAME`.
Type `page` to supply the text.
If you're cut off, come back with `rejoin dxdsneyq edb1aa95ab86b08035563ccf9585319b`.
Hal> page
Send the page, and then a line with just a dot.
Hal> Send
Hal> help
Hal> .
* Hal has supplied a page (2 rows, 4 wide).
```

The rest is Ann's screen. The players join with the code that Hal has passed on, and he starts the match. Strips have letters, rows have numbers, and `░` is a row that's hidden from you.

```text
Strips of a Letter. Type `host NAME`, `join CODE NAME` or `help`.
Ann> join dxdsneyq Ann
You are at table dxdsneyq. Host: Hal. Players: Ann.
If you're cut off, come back with `rejoin dxdsneyq c45f2dfb7b1b8aaf8dfb6d6de35e0a8d`.
Bo> join dxdsneyq Bo
* Bo joins.
Cy> join dxdsneyq Cy
* Cy joins.
Hal> start
* The page is shredded and dealt. Tape it back together! `help` says how.
Held by Bo: C, Cy: D
     C   D
  1 |░| |░|
  2 |░| |░|
Your strips
     A   B
  1 |n| |S|
  2 |l| |h|
Layout: A B C D
Joins to go: 3. Tape left: 2.
* Your turn: `read STRIP ROW`, `ask STRIP ROW`, `tape LEFT RIGHT` or `pass`.
```

Ann reads out a row, and Bo asks who can continue it. Cy offers his strip, and then proposes taping the two together. Ann's yes makes a majority. The join is correct, so it uses no tape, and everyone can now see both strips.

```text
Ann> read B 1
* Ann reads B, row 1: |S|
* It's Bo's turn.
Bo> ask B 1
* Bo asks who can continue B, row 1: |S|  (`offer STRIP 1`)
* It's Cy's turn.
Cy> offer D 1
* Cy offers D, making B D, row 1: |Se|
Cy> tape B D
* Cy proposes taping B to the left of D.
     BD
  1 |Se|
  2 |h░|
* Do you agree to taping B to the left of D? Type `yes B D` or `no B D`.
Ann> yes B D
* Ann votes yes.
* B D fits!
     BD
  1 |Se|
  2 |he|
* Your turn: `read STRIP ROW`, `ask STRIP ROW`, `tape LEFT RIGHT` or `pass`.
```

They could tape the rest, but Ann can guess it. She moves A and C to follow D in the team's layout, and proposes handing that in.

```text
Ann> lay D A C
* Ann lays out D A C.
Layout: B D A C
Ann> submit
* Ann proposes handing in the layout.
     BDAC
  1 |Sen░|
  2 |hel░|
* The players are voting on handing in the layout, with `yes submit 1` or `no submit 1`.
Bo> yes submit 1
* Bo votes yes.
* The proposal is carried.
* The page is restored, after 4 turns. Joins made: 1 of 3. Tape left: 2.
     BDAC
  1 |Send|
  2 |help|
* To play again, the host supplies another page.
```

Had the layout been wrong, the match would have ended with it beside the original. That takes a window about twice as wide as the page.

## How to play
The host types `start`, or `start 20` to allow only 20 turns. These are the commands for a match:

| When | Type | To |
|-|-|-|
| On your turn | `read A 2` | read out row 2 of your strip A |
| | `ask A 2` | ask who can continue a row that's been read out or taped |
| | `tape A F` | propose taping A to the left of F |
| | `submit` | propose handing in the layout, which ends the match |
| | `resign`, `pass` | propose giving up, or do nothing |
| In answer | `offer F 2` | answer a question about row 2, by reading out that row of your strip F |
| | `yes A F`, `no A F` | vote on that join |
| | `yes submit 1`, `no submit 1` | vote on the match's first `submit` |
| | `yes resign`, `no resign` | vote on giving up |
| At any time | `look`, `look A F` | see the board and any open question, or how some strips would read together |
| | `lay D A F` | in the layout, move A and F to follow D |
| | `undo` | take back the latest `lay`, whoever made it |
| | `layout` | see how the layout reads |
| | `say TEXT`, `who`, `help`, `quit` | |
| As the host | `skip` | end a turn that's keeping everyone waiting |
| If you're cut off | `rejoin CODE KEY` | take your place again, with the key that you were given |

**Votes.** `tape`, `submit` and `resign` are proposals. A proposal needs a yes from more than half of its voters, who are the players that have been connected at any time since it was made. So a player who is left alone can still play on.

**Tape.** A correct join is free, and a wrong one uses up a length of tape. The match ends when the whole page is taped, the tape runs out, or the team hands in its layout or gives up.

**The layout** is the team's best attempt, with all the strips in one line. Any player can rearrange it for free. `undo` is free too, and goes back through the last 10 `lay`s, keeping whatever has been taped since. When a match's turns run out, nobody can `read`, `ask` or `tape`, but the team can still work on the layout and hand it in.

**Wide characters.** Each letter stands over its strip's first column. On a page with wide characters, such as Japanese or emoji, `·` fills out a strip's narrower rows, and isn't part of the text.

**Being cut off.** A connection can die without closing, as when a laptop sleeps. If your machine takes nothing for a minute while something is waiting for it, you've left the table, and the others are told within 30 seconds more. That needs the server to run on a system that reports unacknowledged bytes, as Linux and macOS do. With nothing on its way, a dead connection is noticed in about 194 seconds. If you're only thinking, you can take as long as you like.

NOTES.md has the finer rules and the limits.

## What's proved
The proofs are about calls that return. They don't rule out a panic, which drops the command and ends its sender's connection.

**The page**
- Folding a line that has text makes no blank row, and keeps all its characters but spaces, in order. A blank line makes one blank row. Where a line is folded is only tested.
- Cutting puts every character of the laid-out page on exactly one strip, and adds only spaces. Each strip has one holder, and a match is only dealt to three to six players who are all connected.
- What's dealt is the page that the host last supplied. The original that's given at the end is that page, row for row, with only spaces added at the right. The rest of laying out the host's text, and drawing the ending, are only tested.
- The shuffler is seeded with 64 new random bits for each match. That the orders then differ is only tested.

**Joins**
- A join costs one length of tape if its two texts are nowhere side by side on the page, and otherwise none. Texts are compared byte for byte, and keeping invisible differences out of them is only tested.
- If there's any way to finish the page with a new join, it can be proposed while turns are left, and it's taped once it's agreed, whichever of two identical strips it uses. So a join that reads correctly is only turned down, as a "dead end", if the page couldn't be finished with it.
- No join is undone, and there's always an order of the strips that reads as the page and keeps every join. When identical strips call for a new order, a search finds it. It's proved not to give up while there is one, but the order that it returns is checked at run time, on every call.

**The layout**
- It starts in letter order, always has every strip exactly once, and never parts or reorders what's taped. Only `lay`, `undo` and a join that's taped change it. `lay` and `undo` change nothing but the layout and the earlier layouts that are remembered for `undo`, so they use no turn and no tape. Where a `lay` or a join moves each piece, and which `lay`s are refused, is only tested.
- A `lay` that moves something, followed at once by any player's `undo`, leaves the layout exactly as it was.
- A new match has nothing to take back. When a `lay` moves something, the layout from before it is remembered, and only the latest 10 are kept. A player's `undo` goes back to the latest and forgets it. It's refused if none is left or a `submit` is open, and otherwise accepted. Refusing the host's `undo`, and telling everyone, are only tested.
- Taping a join keeps every remembered layout, and doesn't change one that already has those two strips side by side, the right way round. How it rearranges the others is only tested.
- No two `submit`s in a match have the same number, and the layout can't change while one is open. So what's handed in is the layout as it was when that number was proposed. Showing it to the voters is only tested.
- Handing it in ends the match and uses no tape. It restores the page just if it shows the page that was dealt, character for character, whichever strips it uses. Giving up or running out of tape never restores the page.
- The pairs that are found wrong are just the neighbors whose texts are nowhere side by side on the page. Counting them and naming them in the ending are only tested.

**Turns and votes**
- A move is made from its sender's own seat. The only moves that can be made out of turn are an offer, a vote, `lay` and `undo`. Nobody can cast another's vote. Only the host can `skip`. A refused move changes nothing.
- Any player can vote on an open proposal by naming it, and a vote that names anything else, or nothing, is refused. On their turn they can pass. If no proposal is open, they can propose `submit` or `resign`, or while turns are left, read a hidden row of their own.
- Reading, asking, passing and a proposal that's decided each add one to the count of turns. An offer, a vote, a `lay`, an `undo`, a missed turn and a dead end add nothing. A match keeps the limit that it was started with, and when that's reached, nobody reads, asks or proposes a join. Reading the number after `start`, and showing the turns left, are only tested.
- Reading, asking or passing hands the turn to the next seat. These are only tested: who goes after a vote or a `skip`, that you go again after a dead end, and that you only miss a turn if you're away.
- Nothing is taped, no tape is used and the match isn't given up or handed in, unless more than half of the proposal's voters said yes, naming exactly that, while it was proposed. Proposing counts as a yes.
- When votes are counted, a proposal with that majority is carried out. It's dropped if it would fall short even with a yes from every connected player who has yet to vote. Otherwise it stays open.
- Every connected player is a voter on the open proposal. Counting the votes never adds a voter who is away, and never drops a voter or a vote because someone has left. Whole votes, with players coming and going, are also tested against a plain tally.
- Nobody's leaving or coming back tapes anything, uses tape or ends the match.
- No question stays open once its strip's right edge is taped.
- While any player is connected, the match only waits for the turn or the vote of one who is.
- A player's seat keeps its key for the whole match, and a rejoin can't take it without that key. That the host's place needs the host's key is only tested. A player who leaves unseats nobody else who is connected.

**Secrecy, until the match is over**
- Others can see a row of an untaped strip only once it's been read out. Only the strip's holder can read it out, by naming that row in a `read` or an `offer`.
- Take two matches that differ only in the strips' true order and in rows that are hidden from you. Your board with its layout and its open question, your prompts, the answer to your `look` or `layout` and the wording of each event are the same in both, byte for byte, and so is every strip's width. Any move has the same event or the same refusal, and votes have the same outcome, except for the verdict on an agreed join. Only that verdict can make the two layouts differ, or the earlier ones that `undo` goes back to.
- `look`, `layout` and a rejoin never draw the board as another seat sees it.
- These proofs cover the text that's drawn for each seat. Sending each connection its own seat's version, and nothing more, is only tested. Nothing checks how long a reply takes.

## What's only tested
- That each connection is sent its own seat's view and no other. Random matches check every message for hidden rows. Others are played twice, with different hidden rows and another shuffle, and one viewer's messages have to be identical.
- That the search's order passes its check. Joins are compared with slower models, on pages of up to 24 strips that are identical or differ in one character.
- That `lay` and a taped join move pieces as NOTES.md says, in the layout and in the orders that `undo` goes back to. They're compared with slower models that move whole pieces.
- Which connection is which player, noticing that one has closed, and that a key does bring you back. A test has people come and go at random.
- That every letter stands over its own strip. Drawings of random pages with wide characters are read column by column, by Unicode's widths, which a terminal may not follow.
- That a refused page's first invisible character is named and placed, and that only the host, or someone at no table, is asked for a page.
- When a dead connection is noticed, and that a slow or silent one is kept. Random talk and floods are sent to a machine that takes some of it, and then stops.
- That a page that's accepted can be drawn within a connection's limits, and that a half-sent line or page neither stalls its connection nor takes much memory.
- That an abandoned match is kept for an hour, that a full server clears only the oldest, and that a panic while clearing them doesn't end the server.
- That a typed move reaches the rules at all, with the proposal or the row that it named, and that a fair `ask`, `offer` or `resign` is accepted.
- That prompts and refusals give the right lines to type, and that `look` and a rejoin repeat the open question.
- Which names are accepted. Every vowel mark, accent and invisible character is tried.
- Even hands, drawing, commands, the limits, and clients that act at once.

Two scripts run the built server. test/run.stet plays ten matches on the largest page, taping five to the end, and in the rest taking back 10 `lay`s and handing in the layout. test/memory.stet fills its memory with pages and unread chat, and checks that it refuses new tables, pages and matches, keeps a match going, clears the tables that are left, and recovers.

slow/dead_connections.py takes four minutes, so the gate doesn't run it. It drops every packet to some of the built server's clients, and times how long that takes to be noticed.

## The code
In src/, page and shredder make the strips, puzzle and tiling judge joins, layout moves pieces about, and game has the turns and votes. draw and narration word what happens. room is one table, hub is all of them, talk is one connection, and delivery notices when that has died. Claims are on the types and functions that they describe. The files named *_proofs.stet have the lemmas, and the proofs of secrecy.
