# Reviews

Bugs 1, 2, 4, 12 and 15 below have since been fixed.

## 2027-01-08, at 676a7d8

I read the rules, their claims and the views, and tried about 250 texts: mixed reports, lists, ranges, addresses, times and split texts. On the page I tried late and repeated texts, trucks, marking and relisting a line, Undo, starting over, two tabs, full storage, a damaged save and the CSV. No proved rule failed. In Chromium, 1,400 texts on 1,800 poles took about a second to paste. The bugs are nearly all in reading a crew's words, which isn't proved.

### Bugs, worst first

Each was seen on the page. Unless it says otherwise, the pole list is `Bato, 60 m: 1-20`, each text is pasted as `Jan 7 10:05 Ben: 1000H …`, earlier damage is from 06:00, and **there's no query**.

1. **"Only the wire is left" closes the wire.** After `bato putol kawad 3-5. bato 3-5 tumba`, paste `bato 3-5 ok na, kawad na lang`.
   - Right: the 120 m stay to load, since that's what the crew still needs. The poles close, or the sentence is queried, as "5 na lang" is.
   - Seen: the opposite. The wire goes from 120 m to 0, and the 3 poles stay. `bato 3-5 ayos na, kawad pa` also closes the wire, and `bato 5 ok na, xarm na lang` closes a broken crossarm.
2. **Fallen poles are ordered as the part that was named before them.** Paste `bato wire 3-5 and poles 7-9 down`.
   - Right: 3 poles and 120 m, or a query. The text says "poles", and README.md says that a sentence that may be about both parts is queried.
   - Seen: no poles and 240 m, with spans 7–8 and 8–9. `bato bali xarm 6 at poste 9` gives 2 crossarms and no pole.
3. **A repair of two poles is read as damage to one of them.** After `bato 5-6 tumba`, and `0900H bato 5-6 naitayo na`, paste `bato yung tumba sa 5 at 6 naitayo na`.
   - Right: nothing to load, or a query. README.md says that "yung tumba sa 5 naitayo na" is a repair.
   - Seen: pole 5's finished repair reopens, and a pole is ordered.
   - After `bato xarm 5, 6 bali. bato 6 tumba`, the text `bato broken xarms 5 and 6 replaced` closes neither crossarm, and closes fallen pole 6.
   - After `bato xarm 5, 6 bali`, the text `bato napalitan na xarm 5 at 6 na bali` leaves crossarm 6 open, and orders a pole there.
4. **A part's mark after the time is read as poles 1 and 2.** After `Nov 12 06:05 Ana: 0600H bato 1-7 tumba`, paste:

       Nov 12 14:05 Ana: 1400H 1/2 bato 5-7 naitayo na,
       Nov 12 14:06 Ana: 2/2 bato xarm 9 bali

   - Right: poles 1 to 4 stay to load, and the parts are joined or held. README.md wants a mark at either end, but the Shorthand tab tells crews both to "Start with the time" and to number the parts.
   - Seen: poles 1 and 2 are closed, and only 3 and 4 stay. The one query asks where part 1 is, offers no join, and doesn't mention those poles. With `tumba`, poles 1 and 2 are ordered. (In January, 1/2 is queried as a date.)
5. **The figures of a date or a time close poles.** After `Nov 12 06:05 Ana: 0600H bato 11-12 tumba`, paste `Nov 12 10:05 Ben: 11-12 0930H bato 5 ok`.
   - Right: 11 and 12 stay to load, or a query. With `11/12`, it's read as a date.
   - Seen: both fallen poles are closed.
   - With pole 15 down, `Jan 7 10:05 Ben: 9.15 bato 5 ok` closes 15. Its one query is about "9.", and says that it isn't counted. `sir 0015 bato 5 ok` closes 15 with no query.
6. **A list of addresses orders poles.** Paste `bato tumba poste 7 sa purok 1, 2, 3`.
   - Right: pole 7 alone, or a query. README.md says that an address never opens a job, and that another number that may belong to it is queried.
   - Seen: poles 2, 3 and 7.
7. **A list's numbers or bullets order poles.** Paste `1) bato 5 tumba 2) bato 7 tumba`.
   - Right: poles 5 and 7, or a query.
   - Seen: poles 1, 2, 5 and 7. `bato tumba:` with the indented rows `- 3` and `- 7` below it orders all of 3 to 7.
8. **"The pole's crossarm" orders a pole.** Paste `bato 5 bali xarm ng poste`.
   - Right: 1 crossarm, as `bato bali xarm ng poste 5` gives.
   - Seen: 1 pole and 1 crossarm.
9. **Two spans order a third between them.** Paste `bato wire 3&4, 5&6 cut`.
   - Right: 120 m, as `wire 3-4, 5-6 cut` gives, or a query.
   - Seen: 180 m, with span 4–5.
10. **A pole list with an unclosed bracket is saved without its measures.** Save `Bato (BT, 60 m, with crossarms: 1-20`, and paste `bato 5 tumba. kawad 5-6 putol`.
    - Right: a mistake in that row, or 1 pole, 1 crossarm and 60 m.
    - Seen: 1 bare pole and 50 m. `Bato (with crossarms), 60 m: 1-20` is also saved unmarked. The only sign is the summary under the list.
11. **Of two cut numbers, only the last is asked about.** Paste `1/3 1400H bato tumba 1`, `2/3 2, tagilid 1` and `3/3 5`, each from Ana at Jan 7 14:05.
    - Right: the clerk is asked about both 12 and 15.
    - Seen: only "Was pole 15 cut in two?", whose answer settles both. "No, they're apart" orders poles 1 and 2, and 12 is never asked about.

### For the owner to decide

README.md names these, or they follow from what it says. I saw each one, and each can give a wrong load. There's no query unless it says so.

**Damage drops off the load:**
- An untimed `bato 5 ok` that arrives at 13:00 closes a fall at 12:00, though it may be older. So does `8:00 bato 5 ok` that arrives at 21:00.
- After a repair at 08:00, a new fall is dated yesterday and ignored if the crew's watch is 2½ hours fast, or if its arrival is typed as 2:30 for 14:30.
- On a marked line, once pole 9 has fallen and been put up, a repeated `bato 8-10 naitayo na` closes a crossarm that broke there since.
- `bato 1-10 ok. 5 na lang` closes 5 while the second sentence is queried. So does `bato 3-5 ok` close 4, while an unindented next row, `maliban sa 4`, waits in the paste box.
- A range loses its start to a line's name. On a line called Feeder 1, `feeder 1-5 tumba` orders only pole 5. README.md warns of this only where there are two lines, such as Bato and Bato 2.
- One text's late ending can be joined to the next one's start. `1/2 1015H bato 7` then counts as `naitayo na`, though it ended in `tumba`. Only the leftover parts are queried.

**A finished repair reopens, or the wrong thing is ordered:**
- SPEC.md says that an older message never reopens a repair. But `0800H bato 5 tumba` does if it's over a day late, or if its row has no date and is pasted below a newer one.
- `bato 3-5 tumba pero 4 ok` orders pole 4, and reopens it if it was repaired, since damage wins within a text.
- On a marked line, after `0900H bato 9 naitayo na`, a late, untimed `bato 9 tumba, xarm bali` orders a crossarm. The pole is queried, but "Old news" leaves the crossarm to load. So it does if the crossarm was reported at 06:00, and only the untimed fall came late.
- `wire 3-4 down. 6-7 down` and `bato line 3-5 down` order poles. `5 - 3 poste tumba` orders 3 to 5, and `may 3 tumba sa bato` ("there are 3 down") orders pole 3.
- A mistyped 61 that's cut in two orders poles 6 and 1. An unlisted `12-B` orders pole 12, and only the word "b" is queried.

**Spare materials are miscounted:**
- An untimed repair uses up a truck's pole, even if the work was done before the truck left.
- With two crossarms out for one pole, its repair uses both.
- Changing a line from 60 m to 65 m makes wire that's already strung show as spare, with a query.

**Saved work can be lost:**
- README.md says that any change can be undone, but a reload ends that, even for "Start over". There's no way to save a copy of the desk.
- If the saved desk is cut short, the page opens on the sample and doesn't say why. The next change writes over what was left.
- If a tab hasn't heard of another's save, its next paste erases that tab's texts and trucks. I saw this only with a test's `store(…, is_heard: false)`. In Chromium, a frozen tab and one brought back with Back both caught up.

## 2027-01-08, at b7979c9

The code is as it was for the review above, so its bugs are still open, and I looked elsewhere. I tried about 150 cases on the page: the queries' buttons, "Add as just arrived", other forms of row, mark and pole list, four-digit poles, punctuation and progress reports.

These were fine in Chromium, on Manila time:
- Printing 1,419 jobs and a truck of 119 left out no row. The page opened with its server stopped.
- The CSV defused a sender called `=1+1`. A truck's time was kept, and a half-typed one was refused.
- 300 texts with ranges of up to 200 poles took under a second at each step.
- 4,000 random texts, with odd characters and huge numbers, and 800 random answers gave no panic. I didn't check their loads.

### Bugs, worst first

Each was seen on the page. Unless it says otherwise, the pole list is `Bato, 60 m: 1-20`, each text is pasted as `Jan 7 10:05 Ben: 1000H …`, earlier damage is from 06:00, and **there's no query**. The numbers go on from those above.

12. **"It's a quantity" applies a count to the whole range.** After `bato 1-10 tumba`, paste `bato 1-10, 3 poles erected`. The page asks "Is 3 a pole or a quantity?". Give the true answer, "It's a quantity".
    - Right: the page can't know which three are up, so the poles stay to load, and the text stays queried.
    - Seen: all ten are closed, and the load goes from 10 poles to 0.
    - With the same answer, `bato 1-10 need 2 xarms` orders 10 crossarms, and `bato 1-10 2 poste tumba` orders 10 poles.
13. **"Pole no damage" orders poles.** Paste `bato wire 3-5 cut, pole no damage`.
    - Right: 120 m and no poles, or a query, as "poles no damage" gets.
    - Seen: 120 m and 3 poles.
    - After `bato 9 tumba` and `0900H bato 9 naitayo na`, the text `bato xarm 9 bali, poste no damage` reopens the finished pole. `pole no need replace` orders one too.
14. **Once any line has four-digit poles, a bare time is read as a pole, on every line.** Add `Virac, 50 m: 1001-1040` to the lists. After `virac 1015 tumba`, paste `Jan 7 10:20 Ben: 1015 bato 5 ok`.
    - Right: Virac 1015 stays to load, or a query. README.md says that bare figures at the very start are a time, and names no exception. The text doesn't mention Virac.
    - Seen: Virac 1015 is closed. `1015 bato 5 tumba` orders it, as a second pole.
    - The time is lost even if it's no pole's number. `Jan 7 13:00 Ben: 0800 bato 5 ok` closes a fall at 12:00, which it leaves open without Virac. The one query is "No line has a pole 800".
15. **Work that's partly done closes all of it.** After `bato 3-5 tumba`, paste `bato 3-5, 2 of 3 erected`.
    - Right: a query, since a pole is still down. README.md says that a number that may be a count is queried.
    - Seen: all three are closed. So they are by `bato 3-5 1/3 done` and `bato 3-5 10% done`.
    - `bato 3-5 50% done` closes them too, and only asks about pole 50. On a line of 1-120, it closes a fallen pole 50 as well, with no query.
16. **Dots turn a question or a plan into a repair.** After `bato 5 tumba`, paste `bato 5 ok na...?`.
    - Right: the pole stays, with a query, as for `bato 5 ok na?`.
    - Seen: it's closed. So it is by `bato 5 ok na!?`, `bato 5 ok na.. yata` ("I think") and `bukas... bato 5 ayos na` ("tomorrow"). The last two are queried without their dots.
17. **"Add as just arrived" takes a text's first word for its sender, if a colon follows.** Paste just `kawad: bato 3-5 bagsak`, and press that button.
    - Right: 120 m, as the same words give with a sender or without the colon.
    - Seen: 3 poles and no wire, reported by "kawad". `xarm: bato 5, 7 bali` orders 2 poles.
    - With a fall at 07:00 today, `0600H: bato 5 ok` is from "0600H", has no time, and closes that newer fall. Without the colon, the pole stays.
18. **A pole that's said to be still down is closed.** After `bato 3-5 tumba`, paste `bato all poles erected but 5`.
    - Right: 5 stays to load. The others close, or the sentence is queried, as "except" is.
    - Seen: 5 is closed, and 3 and 4 stay. `bato 5 pa-ayos po` ("please have 5 fixed") also closes 5.
19. **A dash that belongs to something else makes a range.** Paste `bato P-3 P-7 tumba`.
    - Right: poles 3 and 7, as with a comma between them, or a query.
    - Seen: poles 3 to 7. After `bato 3-7 tumba`, `bato P-3 P-7 ok na` closes all five.
    - The parts `1/2 - 1000H bato tumba 3` and `2/2 - 7 at 9` order 3 to 7, and 9.
20. **A voltage or an angle opens a job.** Paste `bato tumba 5 sa 13.2kv line`.
    - Right: pole 5 alone, or a query that holds 13.
    - Seen: poles 5 and 13. The one query is about "2kv line", and says that it isn't counted. `bato tagilid 5 15°` has 15 straightened too.

### For the owner to decide

I saw each of these. They may be meant, but each can give a wrong load, or hide one.

- **Made-up damage isn't marked in exports.** The screens say that the sample's texts count, but the CSV and the copied texts don't. A line's copied text also leaves out the warning about open queries.
- **Unsure damage counts, with no query.** `tumba ba bato 5` ("is 5 down?") and `bato 5 baka bumagsak` ("may fall") order a pole, even one that's been repaired. `bato 5 almost fell` orders one too.
- **A text with two times gets only one.** For `0800H bato 5 tumba. 1100H bato 7 naitayo na`, the answer 11:00 reopens a repair of 5 from 09:00. And `0800H bato 5 tumba. 1100H bato 5 naitayo na` still orders the pole after that answer.
- **One answer settles another query.** Where two lines share numbers, `3 tumba. 7 tumba` asks about each pole. "On Bato" for 3 puts 7 there too.
- **A misspelled second line's poles go on the first.** `bato 3 tumba, virak 7 tumba` orders Bato 7. The word is queried, but "Always ignore it" leaves that order.
- **A line's name can swallow a word or a pole.** On a line called Bato Line, `bato line down 3-5` orders 3 poles, and not wire. With `Bato (B1): B1-B20`, `B1-B5 tumba` orders only B5.
- **A line's row with no colon can join the line above.** The rows `F2` and `101-105`, below Bato's, are saved as six more poles of Bato. The only sign is the summary under the list.
- **A paused replay prints as if it were now.** The browser's Print, on Lines, showed 3 poles to load when 1 was, and left out "Looking back".
