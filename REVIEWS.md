# Reviews

## 2027-01-07, at f31005c
**No bug found.**

### What was tried, on the built server
- 600 random matches of three to six players, many with identical strips or a limit on turns, against a separate model written from NOTES.md. Players read, asked, offered, taped, voted, laid out, undid, submitted, resigned, left and came back, and the host skipped. Every refusal, layout, hidden row, turn and count of tape agreed, as did the 494 endings, which were of all four kinds. There were 201 dead ends and about 6,000 accepted `undo`s.
- Pages with CRLF, tabs, long lines, emoji, flags, Hebrew, Thai, Devanagari, Japanese, stacked accents, invisible characters, and lines that look like commands or HTTP. The largest pages, and ones just over each limit. Those were dealt or refused in under 0.1 s.
- Lines of 4,096 bytes and over, bad UTF-8, odd spaces, and huge, signed or non-ASCII numbers.
- A stranger, a wrong key, another table's key, six players sending `lay` and `undo` at once, a player who stops reading, 1,001 tables, and a restart.
- Not tried: running short of memory, and a connection that dies without closing.

### For the owner to decide
Each of these was seen. They follow README.md and NOTES.md, or aren't ruled out by them, but could hurt a player. The worst are first.

1. **One machine can take every table, or wipe out another team's match.** With 1,000 connections that had each typed `host x`, the next host was refused. Starting and abandoning 1,000 matches took under a second, and cleared the match of a team that had just been cut off, so its `rejoin` failed.
2. **A player who is left alone can end the match for everyone.** Bo and Cy were cut off, and Ann's `resign` was carried at once. Bo's `rejoin` was then refused, so he never saw the ending.
3. **Two players who take back the same mistake also take back a good `lay`.** After `lay D A F` and a mistaken `lay F A B`, Ann and Bo both typed `undo`, and the layout became `A B C D E F`. There's no redo, so the good order has to be typed in again, which is what `undo` was meant to save.
4. **A slow line can land on the next thing.** A `skip` that arrived after Ann had passed withdrew Bo's proposal and used his turn. A `yes resign` sent after Ann had withdrawn her `resign` counted for Bo's. A `submit` just after someone else's `lay` proposed the changed layout, though the voters were shown it.
5. **If the host is away, a player who is connected but idle stops the match.** Nobody else can `skip`, `pass` or `resign`, and there's no limit on time.
6. **Look-alike letters cost tape.** On the page `xazаyb`, whose second `а` is Cyrillic, taping the Latin `a` to `y` looks right, and cost a length. SPEC.md says that a join that reads correctly is never penalized.
7. **A player who stops reading counts as present for another minute.** With the table flooded by `say`, the others were told after 60 s that she had left. NOTES.md says that falling 512 KiB behind closes the connection, and doesn't mention that wait.
8. **A player who types `page` is asked for a page.** Their `pass` and `quit` were then taken as its text, without a word. Only after a lone dot were they told that just the host can do that.

NOTES.md's two open questions behave as it says: an `undo` after a join may move nothing, and `undo` is refused while a `submit` is open.

## 2027-01-07, at dd9ef75
**Two bugs found.** This review looked where the one above didn't.

### Bugs
**1. On a page with wide characters, strips' letters are drawn over the wrong strips.**
- Input: three players, and the page `鍵は青い鉢の下にある`. Ann, who holds A to D, types `look A B C D`. Any deal shows it. In this one, A was 鍵, B は, C に and D い.
- Right answer: each letter is over its own strip, as it is on a Latin page. The letters are the drawing's only way of saying which strip is which, and NOTES.md allows such characters.
- What it did: in a terminal, where each of these characters takes two columns, A and B are both over 鍵, and C and D are both over は.

           ABCD
        1 |鍵はにい|

  So A then C seems to read `鍵は`, which is on the page. `tape A C` was agreed, and the answer was "A C doesn't fit. Tape left: 2." `look C` by itself rightly showed に.
- `layout` and the ending do the same. In the ending of an 80-character Japanese page, all 20 letters were over the left half of the attempt. A strip's rows don't line up with each other either, if they differ in width. On the page `😀😀😀 love` / `abcdefgh`, the ending had `😀v😀e 😀lo ` over `bgchdaef`.

**2. A player whose connection dies without closing holds up the match for over 15 minutes.**
- Input: Ann, Bo and Cy start a match on `abcdef` / `ghijkl`. Bo's connection goes dead, as when a laptop sleeps or loses its network, and then Ann types `pass`. (To try it on loopback, give Bo's socket a filter that drops every packet, with `SO_ATTACH_FILTER`.)
- Right answer: Bo is soon found to be away, and misses his turn. NOTES.md's rule 6 says that a player who drops out doesn't hold up the rest.
- What it did: it said "It's Bo's turn", and then nothing for **939 s**, until "Bo has left". A vote that hung on Bo (`tape A B`, and Cy's `no A B`) waited just as long. At a table where nothing was sent to him, it took 192 s. Those times were with Linux's default `tcp_retries2` of 15.
- The host's `skip` is the only way past his turn, and it uses up a turn, where a missed one is free. With the host away too, the players had to wait out the 939 s.

### What was tried, on the built server
- Connections that die without closing: at a quiet table, on their turn, during a vote, and with the host away. A rejoin does replace a dead connection.
- Memory limits of 16 to 128 MB, filled with abandoned matches and then with strangers' half-sent pages. The server never ended. At 32 MB and up, 48 players left while it was full, and each was marked as away.
- How wide and mixed-width pages are drawn, folding of indented lines, a page that's mostly margin, a lone dot inside a letter, `page` during a match, and `start` after a refused `start` or page.
- Clients that half close, a long paste after a wrong code, lines around 4,096 and 8,192 bytes with and without CR, telnet's control bytes, names in more scripts, and up to seven people flooding one table.
- Not tried: how a terminal that reorders right-to-left text shows the strips, and the hour for which an abandoned match is kept.

### For the owner to decide
Each of these was seen, and the documents allow it. The worst are first.

1. **An indented line with no other space gains a blank row when it's folded, and loses its indent.** That's how Japanese and Chinese paragraphs are usually written. A page of 34 paragraphs of 90 characters made 68 rows, but with each indented by one space it was refused as over 100 rows. `See` and then an indented long URL gave "The original" a blank row that the host never wrote.
2. **When memory is nearly gone, players in a match can be cut off without a word.** In 32 MB, after about 55 abandoned matches and with 119 strangers each partway through a page, a `look` or a vote closed its sender's connection. In 64 and 128 MB the matches could be finished, and only a stranger or two were cut off.
3. **A `start` that's pasted after a refused page deals the page before it.** The host is told of the refusal, but by then the match is on, and only the players can end it.
4. **Two players can have names that look the same.** `Аnn`, with a Cyrillic `А`, joined Ann's table, and `who` can't tell them apart.
5. **A big enough flood drops people who are reading.** When all seven at a table pasted 130 `say` lines of 4,000 bytes at once, two were told that they had fallen too far behind. With three pasting, nobody was.
