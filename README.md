# Storm Texts to Repairs

A web page for a depot clerk after a typhoon. It turns line crews' late, split and abbreviated texts, in English and Filipino, into the state of every pole and a list of what to load. It has no server, and keeps everything in the browser. After one visit, over HTTPS or on localhost, it opens without a connection.

It's written in Stet, whose pages are experimental. It has only been tried in Chromium.

    stet run --watch    # serves the page, and prints its address
    stet test           # needs Node 22.15 or later, and Chromium
    stet prove
    stet release        # writes the site to site/dist

## Using it

It opens on a made-up storm. Press **Replay**, or try the texts under the paste box. Then press **Start your own**.

1. In **Pole lists**, give each line's poles in the order they stand:

       Bato (BT, F1), 60 m, 2 wires: 1-12, 12A, 13-20

2. Paste the texts, each after the time that it arrived and its sender. A time in the text is when it was written.

       Nov 12 14:05 Ben: 0930H bato 11-14 tumba, putol kawad 10-15

3. Answer the **Queries**. You can also correct a text, or teach the page a word. Any change can be undone.
4. In **Work orders**, download a CSV, print, or copy a line's work to text to its crew.

**Texts** shows how each word was read, and choosing a pole shows its history.

## The rules

A *report* is what one text says of one pole, crossarm or span. The proofs start from reports, and from the ends of a range. Getting those out of a crew's words is only tested.

| Rule | Proved | Only tested |
|-|-|-|
| Two reports of the same damage order materials once. | A line's load is one pole, crossarm or span of wire for each that's outstanding, and the total is the sum of the lines. Another report of open damage leaves the total as it was. | That differently worded texts come to the same report. The rows of the work orders and exports. |
| A late, older message never reopens a repair. | A job is open exactly if damage was reported and either there's no repair, or a timed report of the damage is newer than every repair. So an older or untimed report leaves a repair finished, and the order of the reports doesn't matter. | Working out when a text was written. Asking the clerk about an untimed one. |
| A time or day that a crew wrote is used or asked about. | Unless the clerk is asked or has answered, no day that was found is left without a time, and every time that was found gives the text's time, or its arrival if that's earlier. While a text's time is in doubt, it closes and reopens nothing. | Finding the times and days, pairing them, and which minute each means. That a plain time isn't asked about. The query and its answers. |
| An address or a landmark never opens or closes a job. | Nothing. | All of it, on generated texts too. |
| A range covers exactly the poles between its ends on that line. | It covers the poles from one end to the other in the list's order, whichever is named first, and for wire just the spans between them. | Reading the pole lists. Finding a range's ends and its line in a text. |
| Unknown pole numbers are queried. | A pole or range is never placed on a line that lacks either end. On a named line, it's marked unknown exactly if an end isn't listed. | That the mark becomes a query on the screen. Which query is asked if no line is named. |

Rejoining split texts, saving, and all that's drawn are only tested. One test writes generated storms out as split, late, bilingual texts, and compares the load with a plain model's.

## What the page decides

- **A text's only time** is when it was written, wherever it stands: 0930H, 0930 hrs, 9:30 or 2 pm. Bare figures such as 0930 are a time only at the very start, or after a day that opens the text, as in "Jan 7 0930".
- **A day in words** (kahapon, yesterday, Jan 7, 7 Jan) belongs to the time directly before or after it. A comma or a dash may come between them, but not a word or a full stop. This holds even if the page was once told to ignore the word.
- **The clerk is asked when a text was written** if it has two different times, a day with no time beside it, a date that was yet to come, or a time such as 1-2pm. So too if its time doesn't open it, and that sentence has a plan, a question or a strange word, since it may be when the crew will return. The query offers each possible time, and "No time given". For a day with no time, it offers the end of that day, as the latest that the text can be. Until it's answered, even if it's dismissed, the text may open a job that has no repair, but closes and reopens nothing. The answer stands until the text's times are corrected.
- **"May 7", "Jun 7" and 1/7** may not be dates at all. Unless they open the text before its time, they're a date only if that's in the 30 days before it arrived. Even then the clerk is asked, unless "May 7" or "Jun 7" is followed by a line, a time or the end of the sentence. 1/7 is two poles if it follows a line's name or "poste", or isn't beside a time.
- **A text with no time** was written no later than it arrived. It can open a job or close one, but reopens a repair only if the clerk says so. A late, untimed "OK" can therefore close damage that's really newer.
- **A time with no date** is taken to be within the day before the text arrived. A text that's more than a day late needs its date, or it will be taken for a newer one. A pasted row with no date follows on from a dated row above it, or else is from the last 24 hours. In 11/12, the month is first.
- **Ties.** A repair beats damage from the same minute. Within one text, damage wins, as in "12 ok pero xarm bali pa".
- **"12 OK"** clears the pole and its crossarm. "10-12 OK" also clears the wire between them.
- **An address** is a number directly after brgy, barangay, sitio, purok or km, as in "brgy no. 7", "purok-2" or "km 45.5". It's never a pole, unless the pole lists give that very name to a line or a pole.
- **A landmark** is a pole or range after near, malapit, tapat or tabi. Little words such as "sa", "ng" and "po" may come between, and so may "poste" or the line's name. Nothing is opened or closed there, though a reported range may still cover it. If the sentence names no other pole, it's queried. In "malapit sa simbahan 5 tumba", the landmark is the church, and 5 is down.
- **If more may be about the landmark or the address,** the sentence is queried, and none of it counts meanwhile. That may be another number, as in "malapit sa 5 at 6", or a state, as in "4 tumba malapit sa 5 na naitayo".
- **"5 na lang" or "5 pa"** may be the pole that's still to do. Unless its own state comes next, as in "5 na lang ang tumba", the sentence is queried, and none of it counts meanwhile.
- **A strange word** is queried. Its sentence counts meanwhile only if it names its line and reports no repair.
- **Split texts** need marks such as 1/2. One sender's parts are joined if they arrive within a day and fit together in only one way. Otherwise the clerk is asked.
- **A text that's pasted again** is skipped if its sender, its words and its time of day are all the same.
- **A saved desk** keeps its texts and answers, and is read by today's rules.

## Limits

- **Only what's reported is loaded.** A fallen pole doesn't also order a crossarm or wire. There's one crossarm to a pole, and no allowance for sag.
- **A branch is listed as its own line.** Each line is one row of poles, with one length of span.
- **The shorthand is unchecked** against real crews' texts, or by a Filipino speaker, and it has no regional languages.
- **Other words for a day,** such as kagabi or Monday, are strange words. They're queried, but don't move the time, so correct the text rather than ignore them. The same goes for "2 p.m.". Kanina and ngayon are passed over.
- **Other words for an address or a landmark,** such as zone or harap, are strange words too. The number after one is still read as a pole.
- **An ignored word isn't strange any more.** So teach a word such as balik as "planned or unsure", or the time in "balik 0800H" will pass for when the text was written.
- **"Na lang" and "pa"** count only directly after the pole, and hold only their own sentence. "1-10 ok. 5 na lang" closes 5, and queries the second sentence.

## The code

site/src/rules has no vars or views. Start at pipeline.stet, which runs the stages: rejoin, reading and expand, then replay and work. In reading, days and asides take out the numbers that aren't poles, and timing dates the text. site/src/state.stet saves what the clerk has entered, and site/src/views draws it.

All the texts are read again after each change. With 1,800 poles and 1,500 texts, answering a query took up to half a second.

It uses Stet's look, data_table, code_view, undo, icons, dialog, toasts, tabs, menus and tooltips. It leaves out sortable, since pole lists are pasted in order; uploads, since texts are pasted too; panes, since the two columns have to stack on a phone; and combobox and shortcuts, since the choices are few.
