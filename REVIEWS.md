# Reviews

## 2027-01-08, at 676a7d8

I read the rules, their claims and the views, and tried about 250 texts: mixed reports, lists, ranges, addresses, times and split texts. On the page I tried late and repeated texts, trucks, marking and relisting a line, Undo, starting over, two tabs, full storage, a damaged save and the CSV. No proved rule failed. In Chromium, 1,400 texts on 1,800 poles took about a second to paste. The bugs are nearly all in reading a crew's words, which isn't proved.

### Bugs, worst first

Each was seen on the page. Unless it says otherwise, the pole list is `Bato, 60 m: 1-20`, each text is pasted as `Jan 7 10:05 Ben: 1000H …`, earlier damage is from 06:00, and **there's no query**.

1. **"Only the wire is left" closes the wire.** After `bato putol kawad 3-5. bato 3-5 tumba`, paste `bato 3-5 ok na, kawad na lang`.
   - Right: the 120 m stay to load, since that's what the crew still needs. The poles close, or the sentence is queried, as "5 na lang" is.
   - Seen: the opposite. The wire goes from 120 m to 0, and the 3 poles stay. `bato 3-5 ayos na, kawad pa` also closes the wire, and `bato 5 ok na, xarm na lang` closes a broken crossarm.
2. **Fallen poles are ordered as the part that was named before them.** Paste `bato wire 3-5 and poles 7-9 down`.
   - Right: 3 poles and 120 m, or a query. The text says "poles", and README.md says that a sentence that may be about both parts is queried.
   - Seen: no poles and 240 m, with spans 7–8 and 8–9. `bato bali xarm 6 at poste 9` gives 2 crossarms and no pole.
3. **A repair of two poles is read as damage to one of them.** After `bato 5-6 tumba`, and `0900H bato 5-6 naitayo na`, paste `bato yung tumba sa 5 at 6 naitayo na`.
   - Right: nothing to load, or a query. README.md says that "yung tumba sa 5 naitayo na" is a repair.
   - Seen: pole 5's finished repair reopens, and a pole is ordered.
   - After `bato xarm 5, 6 bali. bato 6 tumba`, the text `bato broken xarms 5 and 6 replaced` closes neither crossarm, and closes fallen pole 6.
   - After `bato xarm 5, 6 bali`, the text `bato napalitan na xarm 5 at 6 na bali` leaves crossarm 6 open, and orders a pole there.
4. **A part's mark after the time is read as poles 1 and 2.** After `Nov 12 06:05 Ana: 0600H bato 1-7 tumba`, paste:

       Nov 12 14:05 Ana: 1400H 1/2 bato 5-7 naitayo na,
       Nov 12 14:06 Ana: 2/2 bato xarm 9 bali

   - Right: poles 1 to 4 stay to load, and the parts are joined or held. README.md wants a mark at either end, but the Shorthand tab tells crews both to "Start with the time" and to number the parts.
   - Seen: poles 1 and 2 are closed, and only 3 and 4 stay. The one query asks where part 1 is, offers no join, and doesn't mention those poles. With `tumba`, poles 1 and 2 are ordered. (In January, 1/2 is queried as a date.)
5. **The figures of a date or a time close poles.** After `Nov 12 06:05 Ana: 0600H bato 11-12 tumba`, paste `Nov 12 10:05 Ben: 11-12 0930H bato 5 ok`.
   - Right: 11 and 12 stay to load, or a query. With `11/12`, it's read as a date.
   - Seen: both fallen poles are closed.
   - With pole 15 down, `Jan 7 10:05 Ben: 9.15 bato 5 ok` closes 15. Its one query is about "9.", and says that it isn't counted. `sir 0015 bato 5 ok` closes 15 with no query.
6. **A list of addresses orders poles.** Paste `bato tumba poste 7 sa purok 1, 2, 3`.
   - Right: pole 7 alone, or a query. README.md says that an address never opens a job, and that another number that may belong to it is queried.
   - Seen: poles 2, 3 and 7.
7. **A list's numbers or bullets order poles.** Paste `1) bato 5 tumba 2) bato 7 tumba`.
   - Right: poles 5 and 7, or a query.
   - Seen: poles 1, 2, 5 and 7. `bato tumba:` with the indented rows `- 3` and `- 7` below it orders all of 3 to 7.
8. **"The pole's crossarm" orders a pole.** Paste `bato 5 bali xarm ng poste`.
   - Right: 1 crossarm, as `bato bali xarm ng poste 5` gives.
   - Seen: 1 pole and 1 crossarm.
9. **Two spans order a third between them.** Paste `bato wire 3&4, 5&6 cut`.
   - Right: 120 m, as `wire 3-4, 5-6 cut` gives, or a query.
   - Seen: 180 m, with span 4–5.
10. **A pole list with an unclosed bracket is saved without its measures.** Save `Bato (BT, 60 m, with crossarms: 1-20`, and paste `bato 5 tumba. kawad 5-6 putol`.
    - Right: a mistake in that row, or 1 pole, 1 crossarm and 60 m.
    - Seen: 1 bare pole and 50 m. `Bato (with crossarms), 60 m: 1-20` is also saved unmarked. The only sign is the summary under the list.
11. **Of two cut numbers, only the last is asked about.** Paste `1/3 1400H bato tumba 1`, `2/3 2, tagilid 1` and `3/3 5`, each from Ana at Jan 7 14:05.
    - Right: the clerk is asked about both 12 and 15.
    - Seen: only "Was pole 15 cut in two?", whose answer settles both. "No, they're apart" orders poles 1 and 2, and 12 is never asked about.

### For the owner to decide

README.md names these, or they follow from what it says. I saw each one, and each can give a wrong load. There's no query unless it says so.

**Damage drops off the load:**
- An untimed `bato 5 ok` that arrives at 13:00 closes a fall at 12:00, though it may be older. So does `8:00 bato 5 ok` that arrives at 21:00.
- After a repair at 08:00, a new fall is dated yesterday and ignored if the crew's watch is 2½ hours fast, or if its arrival is typed as 2:30 for 14:30.
- On a marked line, once pole 9 has fallen and been put up, a repeated `bato 8-10 naitayo na` closes a crossarm that broke there since.
- `bato 1-10 ok. 5 na lang` closes 5 while the second sentence is queried. So does `bato 3-5 ok` close 4, while an unindented next row, `maliban sa 4`, waits in the paste box.
- A range loses its start to a line's name. On a line called Feeder 1, `feeder 1-5 tumba` orders only pole 5. README.md warns of this only where there are two lines, such as Bato and Bato 2.
- One text's late ending can be joined to the next one's start. `1/2 1015H bato 7` then counts as `naitayo na`, though it ended in `tumba`. Only the leftover parts are queried.

**A finished repair reopens, or the wrong thing is ordered:**
- SPEC.md says that an older message never reopens a repair. But `0800H bato 5 tumba` does if it's over a day late, or if its row has no date and is pasted below a newer one.
- `bato 3-5 tumba pero 4 ok` orders pole 4, and reopens it if it was repaired, since damage wins within a text.
- On a marked line, after `0900H bato 9 naitayo na`, a late, untimed `bato 9 tumba, xarm bali` orders a crossarm. The pole is queried, but "Old news" leaves the crossarm to load. So it does if the crossarm was reported at 06:00, and only the untimed fall came late.
- `wire 3-4 down. 6-7 down` and `bato line 3-5 down` order poles. `5 - 3 poste tumba` orders 3 to 5, and `may 3 tumba sa bato` ("there are 3 down") orders pole 3.
- A mistyped 61 that's cut in two orders poles 6 and 1. An unlisted `12-B` orders pole 12, and only the word "b" is queried.

**Spare materials are miscounted:**
- An untimed repair uses up a truck's pole, even if the work was done before the truck left.
- With two crossarms out for one pole, its repair uses both.
- Changing a line from 60 m to 65 m makes wire that's already strung show as spare, with a query.

**Saved work can be lost:**
- README.md says that any change can be undone, but a reload ends that, even for "Start over". There's no way to save a copy of the desk.
- If the saved desk is cut short, the page opens on the sample and doesn't say why. The next change writes over what was left.
- If a tab hasn't heard of another's save, its next paste erases that tab's texts and trucks. I saw this only with a test's `store(…, is_heard: false)`. In Chromium, a frozen tab and one brought back with Back both caught up.
