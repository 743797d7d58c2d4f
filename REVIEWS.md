# Reviews

## 2027-01-07, at f31005c
**No bug found.**

### What was tried, on the built server
- 600 random matches of three to six players, many with identical strips or a limit on turns, against a separate model written from NOTES.md. Players read, asked, offered, taped, voted, laid out, undid, submitted, resigned, left and came back, and the host skipped. Every refusal, layout, hidden row, turn and count of tape agreed, as did the 494 endings, which were of all four kinds. There were 201 dead ends and about 6,000 accepted `undo`s.
- Pages with CRLF, tabs, long lines, emoji, flags, Hebrew, Thai, Devanagari, Japanese, stacked accents, invisible characters, and lines that look like commands or HTTP. The largest pages, and ones just over each limit. Those were dealt or refused in under 0.1 s.
- Lines of 4,096 bytes and over, bad UTF-8, odd spaces, and huge, signed or non-ASCII numbers.
- A stranger, a wrong key, another table's key, six players sending `lay` and `undo` at once, a player who stops reading, 1,001 tables, and a restart.
- Not tried: running short of memory, and a connection that dies without closing.

### For the owner to decide
Each of these was seen. They follow README.md and NOTES.md, or aren't ruled out by them, but could hurt a player. The worst are first.

1. **One machine can take every table, or wipe out another team's match.** With 1,000 connections that had each typed `host x`, the next host was refused. Starting and abandoning 1,000 matches took under a second, and cleared the match of a team that had just been cut off, so its `rejoin` failed.
2. **A player who is left alone can end the match for everyone.** Bo and Cy were cut off, and Ann's `resign` was carried at once. Bo's `rejoin` was then refused, so he never saw the ending.
3. **Two players who take back the same mistake also take back a good `lay`.** After `lay D A F` and a mistaken `lay F A B`, Ann and Bo both typed `undo`, and the layout became `A B C D E F`. There's no redo, so the good order has to be typed in again, which is what `undo` was meant to save.
4. **A slow line can land on the next thing.** A `skip` that arrived after Ann had passed withdrew Bo's proposal and used his turn. A `yes resign` sent after Ann had withdrawn her `resign` counted for Bo's. A `submit` just after someone else's `lay` proposed the changed layout, though the voters were shown it.
5. **If the host is away, a player who is connected but idle stops the match.** Nobody else can `skip`, `pass` or `resign`, and there's no limit on time.
6. **Look-alike letters cost tape.** On the page `xazаyb`, whose second `а` is Cyrillic, taping the Latin `a` to `y` looks right, and cost a length. SPEC.md says that a join that reads correctly is never penalized.
7. **A player who stops reading counts as present for another minute.** With the table flooded by `say`, the others were told after 60 s that she had left. NOTES.md says that falling 512 KiB behind closes the connection, and doesn't mention that wait.
8. **A player who types `page` is asked for a page.** Their `pass` and `quit` were then taken as its text, without a word. Only after a lone dot were they told that just the host can do that.

NOTES.md's two open questions behave as it says: an `undo` after a join may move nothing, and `undo` is refused while a `submit` is open.
