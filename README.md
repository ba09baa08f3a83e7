# Storm Texts to Repairs

This is a web page for a depot clerk after a typhoon. Line crews report by text, in English and Filipino shorthand, and their texts arrive late, split and out of order. The clerk pastes them in, and the page shows the state of every pole, and the poles, crossarms and wire to load. When it's unsure of a text, it asks the clerk.

## Opening it

Run this in the project's folder, and open the address that it prints. It needs Stet, and Node 22.15 or later.

    stet run --watch

The page has no server, and keeps everything in the browser. After one visit, over HTTPS or on localhost, it opens without a connection. Stet's pages are experimental, and this one has only been tried in Chromium.

## From a text to a load

The page opens on a made-up storm. To explore that, press **Replay**, or try the texts under the paste box. To work out a load of your own:

1. Press **Start your own**, and then **Clear**.
2. In **Pole lists**, enter this row, and press **Save pole lists**. It gives a line's name, what else the crews call it, the length of a span, the wires in one, and the poles in the order they stand.

       Bato (BT, F1), 60 m, 2 wires: 1-12, 12A, 13-20

3. Paste this row under **Texts from the crews**, and press **Add texts**. It gives when the text arrived, who sent it, and the text. Ben wrote at 09:30 that poles 11 to 14 have fallen, and that the wire is cut from 10 to 15.

       yesterday 14:05 Ben: 0930H bato 11-14 tumba, putol kawad 10-15

4. Read **To load** at the top of the page. It shows **5 poles, 0 crossarms and 720 m of wire**, and there's no query. That's five poles because 12A stands between 11 and 14. The wire is six spans of 60 m, with two wires in each.

In a real storm, keep pasting the texts, oldest first, and do these as you go:

- Answer the **Queries**. You can also correct a text, take a joined one apart in the same dialog, or teach the page a word. **Undo** takes back the last 50 changes, until the page is reloaded or another tab saves.
- Check **Texts**, which shows how each word was read. In **Lines**, choose a pole to see its history.
- In **Work orders**, download a CSV, print, or copy a line's work to text to its crew.
- There too, tick the jobs that go out, and press **Send a truck**. They leave the load. **Trucks** has each truck's record, to print, copy, take a job off, or delete.

## How far to trust it

Starting from the poles, states and times that the page has read, it's proved that two reports of the same damage order materials once, that a late, older text never reopens a repair, that a range covers exactly the poles between its ends, and that unknown poles are queried. It's also proved that the orders and exports add up to the load, and that each open job is either to load or on one truck.

**The reading of a crew's words isn't proved.** It's only tested, and a text that's misread can open or close the wrong job with no query. So look over **Texts** before a truck goes out. Saving, and all that's drawn, are only tested too.

The rest of this file is for looking things up:

- [Words used here](#words-used-here)
- [What the page decides](#what-the-page-decides) about [pasted rows](#pasted-rows), [split texts](#split-texts), [times](#when-a-text-was-written), [closing and reopening](#closing-and-reopening-jobs), [poles](#which-poles-are-meant), [counts](#counts-and-shares), [what happened](#what-happened-to-them), [trucks](#trucks) and [crossarms](#lines-with-crossarms)
- [Limits](#limits), which has the known mistakes and the ways round them
- [Desks saved by an older page](#desks-saved-by-an-older-page)
- [What's proved, rule by rule](#whats-proved-rule-by-rule)
- [The code](#the-code)

## Words used here

- The *desk* is all that the clerk has entered.
- A *report* is what one text says of one pole, crossarm or span.
- A *job* is one repair to make. An *item* is a job's materials on a truck, which *covers* that job.
- A *held* text or sentence doesn't count for now. It's queried, unless the clerk has set it aside.
- A *mark* is the 1/2 that numbers a part of a split text.
- A *strange* word is one that the page doesn't know.
- A *trusted* time is one that's sure enough to reopen a repair.
- A *line with crossarms* is one that's listed `with crossarms`.

## What the page decides

[Limits](#limits) has the known exceptions to these rules.

### Pasted rows

- **A row with no date** follows on from a dated row above it, so paste the oldest first. If there's no such row, or that would put it in the future, it's from the last 24 hours.
- **A row stays in the box** if it's dated more than 15 minutes ahead of this device's clock, or if its sender reads as a report, with a number and a state.
- **A text that's pasted again** is skipped if its sender, its words and its time of day are all the same. If its row gives a date, or says “yesterday”, the day has to be the same too.
- **Made-up texts** are the sample's, and those that are tried from under the paste box. While there's one on the desk, every screen and printout says so, though the CSV and the copied texts don't. "Remove the made-up texts" keeps the pole lists, the words, and the clerk's own texts with their answers.

### Split texts

- **Each part needs a mark** such as 1/2 or 1 of 2, at either end, directly after the opening time, or in brackets. That time may have its day on either side, as in "Nov 12 1400H 1/2". Of two possible marks, the first outside brackets is used, unless it's the date of arrival or the day before, as in "1/7 1400H 1/2".
- **One sender's parts are joined** as soon as those that have arrived within an hour of each other fit together in only one way. Otherwise they're held, and the clerk is asked. That goes too for a part that says just what an earlier text's did, unless it came with the rest of its own text. Two different parts with the same number are never joined, even by the clerk. A split text arrived when the first copy of any of its parts did.
- **Parts that belong together but lack another** share one query, if they came within the hour. A part that the clerk has already used, corrected or set aside keeps that answer until the text is whole.
- **A held part's query** shows how each possible join would read, with “…” for a part that's still missing. If a text of three or more parts can be finished in over 12 ways, the clerk joins it in steps. A date such as 1/7, or two poles, can look like a mark, so the query also offers to keep it.
- **A text that's taken apart** loses the clerk's answers about it and its parts. Those parts are then held and queried, and only the clerk joins them to anything.

### When a text was written

- **A text's only time** is when it was written, wherever it stands: 0930H, 0930 hrs, 9:30, 2 pm or 2 p.m. Bare figures such as 0930 are a time only at the very start, or after a day that opens the text, as in "Jan 7 0930". Once any line has a pole of four or more digits, they need that day. This year, last year or next year after a date is its year.
- **A time with no date** is taken to be within the day before the text arrived. In 11/12, the month is first.
- **A day in words** (kahapon, yesterday, Jan 7, 7 Jan) belongs to the time directly before or after it. A comma or a dash may come between them, but not a word or a full stop. This holds even if the page has been told to ignore the word.
- **"May 7", "Jun 7" and 1/7** may not be dates at all. Unless they open the text before its time, they're a date only if that's in the 30 days before it arrived. Even then the clerk is asked, unless "May 7" or "Jun 7" is followed by a line, a time or the end of the sentence. 1/7 is two poles if it follows a line's name or "poste", or isn't beside a time. Where it can be a split text's mark, it's taken for that first.
- **A text with no time** was written no later than it arrived.
- **A time that could be am or pm,** such as 8:00 or 12:30, is taken as the latest that it can be. 0800H, 08:00, 1100 and 8 am can each mean only one time.
- **The clerk is asked when a text was written** if it has any of these:
  - two different times, or a time such as 1-2pm
  - a day with no time beside it, a rough day (kagabi, last night, kamakalawa, Monday, Lunes), or a date that was yet to come
  - a time that doesn't open the text, in a sentence with a plan, a question or a strange word, since it may be when the crew will return
  - a time with no day that could be more than 15 minutes, and at most two hours, after the text arrived, since the crew's watch may be fast
- **That query offers** each possible time, and "No time given". For a fast watch it offers the arrival too. For a day with no time it offers the end of that day, as the latest that the text can be. The answer stands until the words for the text's times and days are changed, or the text is restored, even if a strange word is explained meanwhile.

### Closing and reopening jobs

- **Only damage with a later, trusted time reopens a repair.** That's an exact time from the clerk, or else the one minute that all of the text's times give, if the clerk needn't be asked. It's never after the text arrived.
- **These texts aren't trusted.** They can open a job or close one, but before one reopens a repair, the clerk is asked whether it's new damage or old news.
  - A text with no time isn't trusted.
  - Nor is one whose time could be am or pm, unless it has a day, and that day's pm was still over 15 minutes away when it arrived.
  - Nor is one with a strange word in any sentence, since that may be a misspelled day. This lasts until each strange word is taught, ignored or corrected. Dismissing the query doesn't end it, and nor does saying when the text was written.
- **"New damage"** makes the whole text trusted. One with no time is dated by its arrival, so only a repair from then on closes it.
- **"Old news"** answers for just the jobs that were asked about. It stands even if a strange word is ignored later.
- **While a text's time is queried,** even if that query is dismissed, it may open a job that has no repair, but closes and reopens nothing.
- **A repair beats damage from the same minute.** Within one text, damage wins, as in "12 ok pero xarm bali pa".

### Which poles are meant

- **A range** has its dash, hanggang or "to" directly between its ends. "3, hanggang 7" and "tumba hanggang 7" are queried.
- **A line's name** goes before its poles, or after them as in "3 tumba sa Bato". A sentence is queried if it names a line that gets none of its poles, or if a pole just before "sa Bato" would be put on another line.
- **An address** is a number directly after brgy, barangay, sitio, purok or km, as in "brgy no. 7", "purok-2" or "km 45.5". That number is never a pole, unless the pole lists give that very name to a line or a pole.
- **A landmark** is a pole or range after near, malapit, tapat or tabi. Little words such as "sa", "ng" and "po" may come between, and so may "poste" or the line's name. Nothing is opened or closed there, though a reported range may still cover it. If the sentence names no other pole, it's queried. In "malapit sa simbahan 5 tumba", the landmark is the church, and 5 is down.
- **If more may be about the landmark or the address,** the sentence is held. That may be another number, as in "malapit sa 5 at 6" or "purok 2 at 3", or a state, as in "4 tumba malapit sa 5 na naitayo". But a number that follows an address and a comma is read as a pole.

### Counts and shares

- **A number that may be a count** is queried, as in "3 poste", "need 2 xarm" or "P12 - 2 xarms". So is the 1 in "feeder 1, 5 down", unless the pole lists give a line that name.
- **"It's a quantity"** leaves the number in the text as "(qty 3)", which a crew may write too. A feeder's number is just taken out. While a count is smaller than the number of poles or spans that it's about, as in "1-10, 3 poles erected", the clerk is asked which ones, and the sentence is held until it's corrected. Meters hold a sentence only if they're less than the wire that it would close.
- **A percentage, a "2 of 3" or a fraction after a range** holds its sentence, as in "3-5 50% done" or "3-5 1/3 done". So does a share that comes before its range, as in "2 sa 3-5" or "1/3 ng 3-5". With no range before it, 3/4 is still two poles.

### What happened to them

- **"12 OK"** clears the pole and its crossarm. "10-12 OK" also clears the wire between them.
- **"5 down" or "5 bali"** is about the pole. The sentence is queried if it may be about another part, or both, as in "wire 3-4 down, 6-7 down", "3-5 line snapped" or "3-5 bagsak pati kawad".
- **Wire or a crossarm that's followed by poles with numbers of their own** is queried, as in "wire 3-5 and poles 7-9 down" or "bali xarm 6 at poste 9". So is "wire and poles 7-9 down". A part that's given by its poles is just that part, as in "putol kawad poste 3-5" or "wire between poles 3 and 5".
- **Damage and then a repair of one pole or range,** as in "yung tumba sa 5 naitayo na", is a repair. The sentence is queried instead if that repair wouldn't mend the damage, or if it has pa, still, pero or but.
- **A pole or a part with na lang, pa or naman after it** may be what's still to do, as in "3-5 ok na, kawad na lang" or "naitayo na 4, 5 naman". Unless it has a state of its own, the sentence is held. Its own state is one that comes next, as in "5 na lang ang tumba" or "5 naman naitayo na". A part's poles may come between, if the state is damage or the word is naman. Damage may also come first, as in "putol kawad pa" or "tumba 5 naman", though "tumba 5 pa" is queried. A repair that comes first is never its own.
- **A strange word** is queried. Its sentence counts meanwhile only if it names its line and reports no repair.

### Trucks

- **Sending.** A truck takes the ticked jobs that are still to load at that moment. It left now, unless an earlier time is given. One with no job, no crew or a time after now is refused. Trucks are numbered from 1, and keep their amounts as sent. A deleted truck's number isn't given out again, since a crew may already have it in a text.
- **Covered.** An open job is covered by a truck that has it and hasn't used it. Of two, it's the one that left first, or else the lower number. Every other open job is to load, and only those count in a load. Straightening a pole doesn't cover replacing it.
- **Used.** A repair that closes an open job uses up what covered it, if that truck had left by the minute that the repair was written. Another "OK" for a finished job uses nothing. It's all worked out afresh after each change, in the order written.
- **Spare.** Materials that aren't used and cover no job are spare, and have one query for each truck. It can't be dismissed, and counts among the open queries. They cover their own job again if it reopens, and never another. A straightening has no materials, so it's listed as spare but never queried.
- **Taking off.** Any unused job can be taken off, as "Back at the depot" or "Used elsewhere". From then on it covers nothing, is never used and isn't spare, but stays in the truck's record.
- **A truck's jobs go by name.** It's the same line while it has the name that it had when the truck was sent, even as a short name or in other capitals. A span is the same while its two poles are neighbors, in either order. Materials are spare if their pole or span isn't listed, or if the span needs more wire than was sent, even if they had been used.
- **The Trucks screen** has the one that left last at the top. A truck's text and printout have all that was sent, and point out each job that's no longer out.
- **A replay** shows the trucks that had left by the time of the text that it has reached.
- **Starting over** clears the trucks. Removing the made-up texts keeps them, so what was sent for made-up damage is queried as spare.

### Lines with crossarms

These rules apply only to a line that has `with crossarms` anywhere among its measures, in any capitals, as in `Virac, 50 m, with crossarms: 101-110`.

- **A pole that's to be replaced needs a crossarm too.** It's in the pole's row and goes with its tick. Straightening needs none.
- **There's one crossarm to a pole.** If it was also reported broken, that has no row or tick of its own while the new pole brings one. If it's already on a truck as a job of its own, it stays covered, and the pole is loaded without a second.
- **A pole that counted on another crossarm** is never left without one silently. If that crossarm is taken off, it's to load again. If its job turns out to be closed, as when it went on the old pole before the fall, the pole is queried until it's put up or taken off. That query can't be dismissed.
- **The repair that puts a pole up puts its crossarm up,** unless the same text says that the crossarm is broken. That's any repair of the pole that was written no earlier than a report of its fall, taking an untimed or queried fall at its arrival. So "9 ayos na ang poste" or "8-10 naitayo na" leaves a broken crossarm open on a pole that never fell.
- **A crossarm that's sent with a pole** is used, spare or taken off with that pole.
- **Adding or removing `with crossarms` changes no truck's load.** A pole that left bare before it was added still covers its job, and gets no crossarm afterwards, since the clerk will have added that by hand. If a crew has reported that crossarm broken, it stays a job of its own.

## Limits

Most of these can give a wrong load, and there's no query unless it says so. A text that's been misread can always be corrected in **Texts**.

### Limits of pole lists

- **A branch is listed as its own line.** Each line is one row of poles, with one length of span.
- **Measures inside the brackets are lost.** `Bato (BT, 60 m, with crossarms: 1-20` is saved with spans of 50 m and no crossarms, and `Bato (with crossarms), 60 m: 1-20` has no crossarms either. Check the summary under the list.
- **A row with no colon can join the line above.** The rows `F2` and `101-105`, below Bato's, are six more poles of Bato. Write `F2: 101-105`.
- **A line's name can swallow a pole or a word.** On a line called Feeder 1 or Bato 2, "feeder 1-5" or "bato 2-5" is only pole 5. With `Bato (B1): B1-B20`, "B1-B5" is only B5. On Bato Line, "bato line down 3-5" orders poles and not wire. Choose names that don't end in a number or in "line".

### Limits of pasting

- **Arrivals are by the 24-hour clock,** unless they say am or pm. If "2:30" is typed for 14:30, new damage is dated yesterday.
- **Rows are pasted oldest first.** A paste from an earlier day, with the newest row first and only that one dated, puts the other rows a day late, so that old damage can reopen a repair.
- **"Add as just arrived" takes what's before a colon for the sender.** "kawad: bato 3-5 bagsak" orders three poles and no wire, and "0600H: bato 5 ok" loses its time. Put a sender first, as in "Ben: kawad: …".
- **A text's second row has to be indented.** Otherwise "bato 3-5 ok" closes 4, while "maliban sa 4" waits in the box.

### Limits of split texts

- **Parts within the hour can still be joined wrongly,** as when one text's late ending comes just before or after the next one's start. Only the parts that are left over are queried, so take such a text apart.
- **A mark has to come directly after the time.** In "sir 1400H 1/2 bato 5" or "1400H po 1/2 bato 5", it's poles 1 and 2. A later part's time needs its H or its colon, since bare figures there are read as a pole.
- **A cut number is spotted only if it's a listed pole.** A mistyped 61 that the phone cuts in two is read as poles 6 and 1.
- **Of two cut numbers, only the last is asked about,** and the answer settles both. "1/3 bato tumba 1", "2/3 2, tagilid 1" and "3/3 5" ask about 15, but never about 12. Correct the text if only one was cut.

### Limits of times

- **An "OK" with no sure time can close newer damage.** "Bato 5 ok", written at 08:00 and delivered at 13:00, closes a fall at 12:00. So does "8:00 bato 5 ok" that arrives at 21:00. Correct it to say 0800H.
- **A text that's over a day late needs its date.** Otherwise its "0800H" is taken for today's, and can reopen a repair. A watch that's over two hours fast has the opposite effect, and makes new damage pass for yesterday's.
- **The figures of a date or a time can pass for poles.** "11-12 0930H bato 5 ok" closes 11 and 12, and "sir 0015 bato 5 ok" closes 15. So does "9.15 bato 5 ok", whose one query is about "9.". Write 11/12, 0015H and 0915H.
- **Once any line has four-digit poles, a bare time is a pole, on every line.** With `Virac: 1001-1040`, "1015 bato 5 ok" closes Virac 1015. A number that no line has is queried, but the text still loses its time. Write 1015H.
- **A text with two times gets only one.** For "0800H bato 5 tumba. 1100H bato 7 naitayo na", the answer 11:00 reopens a repair of 5 from 09:00. Set it aside, and paste it as two texts.
- **Other words for when,** such as Mon, "ng gabi" or a misspelled khpon, are strange words. They're queried, but don't move the time, so correct the text rather than ignore them. Once one is ignored, its texts can reopen repairs. Even before that, an old "OK" in another of its sentences can close newer damage. Kanina and ngayon are passed over.
- **An ignored word isn't strange any more.** So teach a word such as balik as "planned or unsure", or the time in "balik 0800H" will pass for when the text was written.

### Limits in reading poles and lines

- **A list of addresses orders poles.** "Tumba poste 7 sa purok 1, 2, 3" orders 2, 3 and 7. Put "purok" before each number.
- **Other words for an address or a landmark,** such as zone or harap, are strange words too. The number after one is still read as a pole.
- **A list's numbers or bullets order poles.** "1) bato 5 tumba 2) bato 7 tumba" orders 1 and 2 as well. The indented rows "- 3" and "- 7" are all of 3 to 7. Take the numbers or bullets out.
- **A dash that belongs to something else makes a range.** "P-3 P-7" is 3 to 7, unless a comma comes between them. So are the parts "1/2 - bato tumba 3" and "2/2 - 7".
- **A voltage or an angle is read as a pole.** "Tumba 5 sa 13.2kv line" orders 13 too, and only "2kv line" is queried. "Tagilid 5 15°" straightens 15 too. Take those figures out.
- **An unlisted "12-B" is pole 12,** and only the word "b" is queried. List 12B, if there is one.
- **A misspelled second line's poles go on the first.** "Bato 3 tumba, virak 7 tumba" orders Bato 7. The word is queried, so correct it rather than ignore it.
- **One answer about a line can settle another query.** In "3 tumba. 7 tumba", "On Bato" for 3 puts 7 there too. Correct the text if they're on different lines.

### Limits in reading counts

- **A count can pass for a pole.** "5 - 3 poste tumba" is a range, and "may 3 tumba sa bato" (there are three down) orders pole 3.
- **A count is checked only once it's called a quantity,** and only against its own sentence. In "1-10, 3 erected" or "1-10, 3 xarm bali", 3 is read as one of the poles, so all ten count. Write "qty 3".
- **A fraction may pass for something else.** At either end of a text, after its opening time or in brackets, "2 of 3" or 2/3 is a split text's mark, and "Use what has arrived" leaves it out, so correct the text instead. Beside a time it may be a date, and after a list such as "3, 4, 5" it's two more poles. Half and kalahati are strange words. The other way round, "3-5, 7/8 tumba" is queried, though it may be five poles.

### Limits in reading what happened

- **Damage and then a repair can be split between two poles.** "Yung tumba sa 5 at 6 naitayo na" closes 6, but orders 5, even if it was repaired. "Broken xarms 5 and 6 replaced" closes pole 6 and neither crossarm. Leave out the damage, as in "5 at 6 naitayo na".
- **Damage wins within a text.** So "3-5 tumba pero 4 ok" orders 4, and reopens it if it was repaired. Write "3, 5 tumba".
- **Unsure damage counts.** "Tumba ba bato 5" (is 5 down), "5 baka bumagsak" (5 may fall) and "5 almost fell" each order a pole, even one that's been repaired. Set such a text aside.
- **Dots turn a question or a plan into a repair,** since they end its sentence. "5 ok na...?", "5 ok na!?", "5 ok na.. yata" and "bukas... bato 5 ayos na" all close 5. Without the dots or the "!", they're queried.
- **A pole that's still down can be closed.** "All poles erected but 5" closes just 5, and so does "5 pa-ayos po" (please have 5 fixed). Name the poles that are up, and those that are down.
- **Na lang, pa and naman** count only directly after the pole or the part, or with just "po" or the line's name between. They hold only their own sentence, so "1-10 ok. 5 na lang" closes 5, and queries the second sentence.
- **A part can be taken for its poles.** It isn't carried past a full stop, so "wire 3-4 down. 6-7 down" orders poles 6 and 7. "Bato line 3-5 down" is about poles too. Say "wire" in each sentence.
- **Poles may pass for where a part is.** If a part's first numbers are called poles, all of them are that part's, so "bali xarm ng poste 6 at poste 9" is two crossarms. So is "poste 9 at 6 xarm bali", where the part comes last, and "bali xarm 6 at P9".
- **Naming the pole can order one.** "5 bali xarm ng poste" (the pole's crossarm) orders a pole as well, though "bali xarm ng poste 5" doesn't. "Wire 3-5 cut, pole no damage" orders three, since "pole no" is taken for "pole no.". Take those words out.
- **Two spans can order a third between them.** "Wire 3&4, 5&6 cut" takes in 4–5. Write "wire 3-4, 5-6 cut".
- **The shorthand is unchecked** against real crews' texts, or by a Filipino speaker, and it has no regional languages.

### Limits of loads and trucks

- **Only what's reported is loaded.** A fallen pole doesn't also order wire, or a crossarm unless it's on a line with crossarms. There's one crossarm to a pole, and no allowance for sag.
- **On a line with crossarms, any later repair of a pole that once fell closes its crossarm.** So a repeated "9 naitayo na" closes crossarm damage from after the pole was put up, as "9 ok" does on any line. If only the first repair counted, a late, older one could reopen a finished crossarm.
- **On such a line, a late, untimed fall leaves a broken crossarm to load.** After "0900H bato 9 naitayo na", a late "bato 9 tumba, xarm bali" is queried, but "Old news" doesn't close the crossarm. Correct the text to give its time.
- **Two crossarms can be out for one pole,** if one was sent while the line wasn't listed with crossarms, or a spare one's job reopens. The pole's repair then uses both, and neither is queried as spare.
- **An untimed repair counts from when it arrived.** So it uses a truck that had left by then, even if the work was really done before, and that truck's pole isn't queried as spare.
- **A truck's time can't be changed.** Delete it and send it again. If it's given a time before an earlier repair of the same job, that repair uses it, and the job stays to load.
- **A longer span makes used wire spare.** If a line is changed from 60 m to 65 m, wire that's already strung is queried as spare. Take it off as "Used elsewhere".

### Limits of exports

- **The CSV and the copied texts don't say that damage is made up.** Remove the made-up texts first.
- **A line's copied text leaves out the warning about open queries.** "Copy all" has it.
- **A paused replay prints as if it were now,** without "Looking back". Press "Back to now" before printing Lines.

### Limits of saving

- **A reload ends Undo,** even of "Start over", and the page can't save a copy of the desk. Download the CSV first, for a record of the open work.
- **If the saved desk is damaged,** as when it's cut short, the page opens on the sample and doesn't say why. The next change writes over it, though a programmer can find what was left in the browser's storage, under "desk.unread".
- **A tab that hasn't heard of another's save** erases that tab's texts and trucks with its next paste. That has only been seen in a test, and working in one tab avoids it.

## Desks saved by an older page

A saved desk keeps its texts and answers, and is read by today's rules.

- **Parts that were joined unasked across more than an hour** are held. The clerk's answers about that text apply as soon as the clerk joins them.
- **A text that opens like "1400H 1/2"** is a part, and keeps its answers until it's joined.
- **A text with a strange word that had reopened a repair** is asked about, unless the clerk had given its time or called it new damage. The older page saved those two answers alike, so both count as "New damage", in the proofs too.
- **An older "It's a quantity"** took the number out, so that count isn't checked. Restore the text to be asked again.
- **A pole that was sent before lines could have crossarms** is taken to have left without one.

Opening such desks is only tested.

## What's proved, rule by rule

**The proofs start from what the page has read, and the reading itself is only tested.** That goes for every rule below, and it takes in:

- which of a crew's words are poles, ranges, lines, parts, states and times, and which of them go together
- the pasted rows, and the marks of a split text's parts
- the pole lists, with their span lengths and `with crossarms`

So nothing is proved of these three rules. They're tested, on generated texts too, and [Limits](#limits) has the cases that the page doesn't spot.

- An address or a landmark opens and closes no job.
- A sentence doesn't close what it names with just na lang, pa or naman.
- A count, a fraction or a percentage of a range stands for no more than it says.

Where the tables say that something is queried, the clerk may have dismissed that query, or set the text aside. The proofs are about runs that don't panic. That a time of day is from 00:00 to 23:59 is checked as the page runs.

### Proofs about texts and poles

| Rule | Proved | Only tested |
|-|-|-|
| No pasted text is lost. | A text is added to the inbox unless one there has the same sender, words and time of day, and the same date if the row gives one. Each part of a split text goes into exactly one joined text, in order, with parts from the same sender. A part goes unread only if it repeats one that's read. What's read is all of a text's words, or else the clerk's correction. | That the right parts are joined. |
| Parts that arrived over an hour apart are one text only if the clerk joined them. | In each text that's read, either the clerk's links connect all of its parts, or they all arrived within an hour and none was taken out of a text. Repeats count as parts. | That parts within the hour are joined. The joins that a query offers, and the links that they save. That an unfinished text has one query, and that a text that's taken apart is queried. |
| Every text counts, unless it's held. | Every report in a text that isn't held counts, though a repair waits while its time is queried. Nothing else counts, apart from the crossarms that go up with their poles. A text is held if it's set aside, or if it's uncorrected and lacks a part. The only other cause is a word or a number that may have been cut in two. Unless it's set aside, a held text is queried. | Which sentences of a text count, since one that can't be read gives no report. Spotting what was cut. Finding the clerk's answers about a text. |
| Made-up texts don't pass for real on the screen. | Removing texts keeps each of the others, the pole lists and the words. | Which texts are made up, and saying so. That they go, and that the clerk's answers move with their texts. |
| A range covers exactly the poles between its ends on that line. | It covers the poles from one end to the other in the list's order, whichever is named first, and for wire just the spans between them. A text opens and closes jobs only at the poles that were read in it, and on the wire between them. On a named line, a fault that it names is reported for the whole range. | That the span between two ranges, as in "wire 3-4, 5-6", is left alone. Which line is meant if none is named. What a bare "OK" clears. |
| Unknown pole numbers are queried. | In a sentence that counts, a pole that isn't on its line, or on any if none is named, has a query that names it. If both ends of a range are unknown, one is named. A text with a pole that no line has always has some query, even if that sentence couldn't be read. | The poles that the query suggests. |

### Proofs about times

| Rule | Proved | Only tested |
|-|-|-|
| A late, older message never reopens a repair. | A job is open exactly if a text that counts tells of the damage, and either none tells of a repair, or its time is trusted and is later than every repair. A crossarm that goes up with its pole counts as repaired by that text. So an older or untimed text leaves a repair finished, and the order of the reports doesn't matter. | Asking the clerk whether an untimed text is news. The proof goes by the times that the page gives the texts, and Limits says when those can be wrong. |
| A text with a strange word never reopens a repair unasked. | A repaired job is open only if a newer text tells of its damage, and that text has no strange word, or has the clerk's answer that it's new damage. [An older desk's](#desks-saved-by-an-older-page) time may count as that answer. | Which words are strange. Asking the clerk, and that only "New damage" saves that answer. That "Old news" stands once the word is ignored. |
| No text arrives in the future. | No pasted row is given an arrival more than 15 minutes after now. Each row is either read or handed back. | Where one row ends and the next begins. Which day a row with no date is given. |
| A time or day that a crew wrote is used or asked about. | Each time and day that the page recognizes is used to date the text, or else the clerk is asked. No text is dated after its arrival. A time is trusted exactly as [Closing and reopening jobs](#closing-and-reopening-jobs) says, and such a time isn't asked about. While a text's time is queried, it closes and reopens nothing. | Recognizing them. One that's missed, such as 9.15 or 11-12, may be read as poles. Spotting a time that may be a plan. Which minute an untrusted time gives. |
| A time that could be am or pm never reopens a repair unasked. | Unless the clerk has given the time, it's trusted only if it has a day whose pm was still to come. Only a trusted time reopens a repair. | Which figures could be am or pm. Taking the latest reading, and asking whether it's news. |
| A fast watch is asked about. | If a time with no day could be 16 to 120 minutes after the arrival, and the clerk hasn't answered, the text's time is in doubt, and the arrival is one of the choices. | The query's buttons. |
| The clerk's time is the one used. | It's saved until another answer or Restore replaces it, unless the text is taken apart, removed or joined to another part. It's the text's time, or the arrival if that's earlier, for as long as the text's time words stay the same. | The times that the query offers, and their buttons. Which words are time words. |

### Proofs about the load

| Rule | Proved | Only tested |
|-|-|-|
| Two reports of the same damage order materials once. | A line's load is one pole, crossarm or span of wire for each that's outstanding and not covered by a truck, with crossarms for new poles as below, and the total is the sum of the lines. Another text's report of damage that's already open leaves the total as it was. Once a truck has been sent, that's proved only for a report that's newer than the job's repairs, since an older one may tell of an earlier fall that used the truck's pole. | That differently worded texts come to the same report. |
| The orders and exports agree with the load. | Each open job has one row, with its place and its own materials, except that a pole to be replaced isn't also straightened, and a broken crossarm has no row while a new pole brings one. A covered row has its truck in place of materials. The rows add up to their line's load. The CSV reads back as those rows, with each subtotal and the total, and its columns add up. The copied text gives the same loads, and its runs such as 3-5 take in just those jobs. | "Since" and "Reported by". The count of open queries. The part of the copied text that says what's on each truck. |
| On a line with crossarms, no pole is loaded without a crossarm to go on it. | A pole that's to load has exactly one crossarm: in its own row and item, or else already on a truck. None is to load for a pole that left with one. If a pole left bare because its crossarm had gone ahead, that crossarm is still on a truck, or is to load again, or the pole is queried. A pole that left before its line was listed with crossarms gets one only if a crew reported it broken. | Adding up the ticks and a truck's load. Showing that query. |
| The repair that puts a pole up puts its crossarm up. | On a line with crossarms, a pole's repair is its crossarm's too, if the fall was reported by then and that text says nothing of the crossarm. A late text that's older or untimed then doesn't reopen the crossarm. But an untimed fall counts from when it arrived, so if that's after the repair, a broken crossarm stays to load. | That a replay shows it. |
| Other lines get only the crossarms that are reported broken. | Their loads, rows and newly sent items have a crossarm only for one that's reported broken, and no crossarm goes up with its pole. | Reading which lines those are. |

### Proofs about trucks

| Rule | Proved | Only tested |
|-|-|-|
| Every open job is to load, or covered by exactly one truck. | A job is covered exactly if it's open and some truck has it, with enough wire, unused and not taken off. Just one item then covers it, from the first such truck to leave. An item stays with its poles' numbers on its line. | Finding that line by its name. |
| A truck never opens or closes a job, and what it carried is used at most once. | What's open comes from the reports alone. Each item is one of out, used, spare and taken off. It's used only by a repair that closed its open job after the truck left, and no repair uses two. Such a repair does use one, if any is left. | The Trucks screen, and a truck's text and load. |
| What's covered, used or spare goes by when texts were written. | The same reports with the same times give each item the same state, in any order and however often they're repeated. | That the order of pasting doesn't change how the texts are read. |
| A truck takes only what's still to load. | It's refused exactly if it has no such job, no crew or a time after now. Otherwise it gets the next number, and each ticked job that's to load, once, with its span's wire or its pole's crossarm. Taking off changes just that item, and only if it's unused. Deleting leaves the other trucks as they were. | Ticking, the time that's typed, and two tabs at once. |
| Spare materials are queried. | Each spare pole, crossarm or span is in its truck's one query, which has nothing that isn't spare. | The query's words and buttons. |

## The code

    stet test       # needs Chromium too
    stet prove
    stet release    # writes the site to site/dist

site/src/state.stet saves what the clerk has entered, and site/src/views draws it. site/src/rules has no vars or views. Start there at pipeline.stet, which runs the stages.

| To change how the page | Look in site/src/rules at |
|-|-|
| takes in rows, pole lists and answers | inbox, pole_list and desk |
| joins split texts | rejoin, with marks, messages, matching and offered_joins |
| reads a text's words | reading and expand, with tokens, terms, clauses and locate |
| holds back a sentence that may be misread | checks/, which has a file for each subject. in_order runs them |
| dates a text | days and timing, and `Reading.trust` in reading |
| decides what's open | crossarms and replay |
| works out the load | work, whose claims use work_spec and work_proofs |
| tracks the trucks | dispatch, named_jobs, cover and manifests |
| asks the clerk | queries. A dismissed query is saved by its title, so don't reword one |
| writes the work out | orders and spreadsheet |

A rule's tests are beside it, and the page's tests are in site/src. They share rules/helpers.tests and page_helpers.tests. storms.tests takes random storms on three lines, one of them with crossarms, written out as late, split, repeated, untimed, badly timed, misspelled and bilingual texts. It compares every job, query, CSV row and copied text with a plain model's. Three of those storms are also pasted into the page. truck_model.tests sends random trucks into such storms, with the texts and the pole lists in two orders, and compares each item with a model that follows the repairs one at a time.

All the texts are read again after each change. With 1,800 poles and 1,500 texts, answering a query took up to half a second, and so did sending a truck. With 100 trucks and 1,500 jobs on them, the Trucks screen took two seconds to open. Each held part is offered all of its sender's others, so hundreds from one sender take seconds.

It uses Stet's look, data_table (restyled to wrap where its columns don't fit), code_view, undo, icons, dialog, toasts, tabs, menus and tooltips. It leaves out sortable, since pole lists are pasted in order; uploads, since texts are pasted too; panes, since the two columns have to stack on a phone; and combobox and shortcuts, since the choices are few. The ticks in Work orders are plain checkboxes, since data_table's selection belongs to one table and offers every row, while a truck takes from all the lines and never a covered job.
