# Strips of a Letter

A cooperative word puzzle for a host and three to six players, served over TCP. The host supplies a page, and the server shreds it into narrow strips and deals them out. The players tape it back together before their tape runs out.

## Running it
    stet build
    tmp/main --listen 127.0.0.1:9000

Everyone connects with a line-by-line client in a UTF-8 terminal, such as `nc 127.0.0.1 9000`. Matches are kept in memory, and nothing is encrypted.

## Playing
The host types this, and is given the table's code:

    host hal
    page
    Dear Mara, the key is under the blue
    pot by the shed. Do not tell Victor,
    and burn this once you have read it.
    .

Each player types `join CODE NAME`, and then the host types `start`. Strips have letters, and rows have numbers.

| When | Type | To |
|-|-|-|
| On your turn | `read A 2` | read out row 2 of your strip A |
| | `ask A 2` | ask who can continue a row that's been read out or taped |
| | `tape A F` | propose taping A to the left of F |
| | `resign`, `pass` | propose giving up, or do nothing |
| In answer | `offer F` | read out the same row of your strip F |
| | `yes`, `no` | vote on a proposal |
| At any time | `look`, `look A F` | see the board, or how some strips would read together |
| | `say TEXT`, `who`, `help`, `quit` | |
| As the host | `skip` | end a turn that's keeping everyone waiting |
| If you're cut off | `rejoin CODE KEY` | take your place again, with the key that you were given |

A correct join is shown to everyone, and a wrong one uses up a length of tape. The match ends with the restored page, or with your pieces beside the original, which takes a window about twice as wide as the page. Aim for few turns. NOTES.md has the finer rules and the limits.

## What's proved
- Cutting puts every character of the laid-out page on exactly one strip, and adds only spaces. Each strip has one holder.
- A join costs one length of tape if its two texts are nowhere side by side on the page, and otherwise none. So it doesn't matter which of two identical strips is used.
- No join is undone, and there's always an order of the strips that reads as the page and keeps every join. A join from that order is always accepted. When identical strips call for a new order, a search finds it, and its answer is checked on every call.
- Until the match is over, the puzzle gives a row of an untaped strip to others only if it's been read out, and only its holder's `read` or `offer` does that.
- A player can only offer or vote out of turn, and can't cast another's vote. Nothing is taped, no tape is used and the match isn't given up, unless more than half of the connected players voted for it.

## What's only tested
- That each connection is drawn its own seat's view and no other. Random matches check every message for hidden rows.
- That the search finds an order whenever there is one. It's compared with trying every order.
- Which connection is which player, and who counts as connected. That a match doesn't wait for a player who has left, and that they can come back.
- Laying out the host's text, even hands, drawing, the ending, commands, the limits, and clients that act at once.

test/run.stet plays ten matches on the largest page against the built server.

## The code
In src/, page and shredder make the strips, puzzle and tiling judge joins, and game has the turns and votes. draw and narration word what happens. room is one table, hub is all of them, and talk is one connection.
