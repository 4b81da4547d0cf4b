# Reviews

The owner has decided all thirteen cases below. Cases 2 and 10 to 13 were mended, and README.md gives the others
as rules or limits.

## 2027-01-08, at f53e7c8

**No bug found.** All of this was tried on the built page, in Chromium.

- 260 random journeys (about 5,000 states) of reports, other queues, places, undos, delays, waits, closures,
  changes of walking and reloads, some past midnight. A separate model of README.md's rules agreed on every
  verdict, planned margin, forecast and minute to give up, and on the queues and places offered. It also agreed
  on 12,000 looks back: the minutes, time, verdict and turns, or that she's still there or can't go back.
- Odd times and delays: other scripts' digits, signs, huge numbers, and both ends of the twelve hours.
- A second tab that undoes, boards or starts over under a pick. Storage that's full or denied, which warns her.
- Double clicks with a way back showing, at three screen sizes, and on Start over with "Forget them" opening
  under the pointer. Enter held on Start over. A 320 px screen. A journey of 206 reports, which stays quick.

### For the owner to decide

Each of these follows README.md or a ticket, but could hurt a passenger. They start from the page's first
answers, and "the first four" are reports at 14:05, 14:19, 14:26 and 14:29.

1. **A way back can say "Comfortable" with nothing to spare.** Report the first four, 14:32, 14:41 and Gate B3
   at 14:45, and pick Main security: there at 14:48, Comfortable. One minute of searching makes it missed. The
   small print allows no time for searching, but nothing says how long she has. Should it give a margin?
2. **It can also say so when the longest listed times would lose the flight,** since the way back counts at the
   usual ones. Nordhavn to Marakai, no bags, off the plane at 14:05, Satellite D at 14:28, and pick leaving the
   plane: 14:39, Comfortable. With the shuttle at its longest she's there at 14:41, and then 2 min late under
   the longest queues. The ticket asks for this sum, but SPEC.md keeps that word for the longest queues.
3. **Marking a lift shut just after riding it can send her to rebook.** Choose "I can't use stairs", and report
   the first four and 14:32. She rides up, the lift breaks, and she marks it shut. She's told that there's no
   open way to her gate, and no upstairs place or queue is offered. From the Departures Hall at 14:36 it's
   tight, 5 min spare. README.md says to report the place first, but the page doesn't.
4. **The way back is the way that was recorded, which may not be the way that she came.** Nordhavn to Marakai,
   no bags, off the plane at 14:05. She rides the shuttle, marks it shut, and reports Satellite D at 14:16. The
   way back is by the tunnel, with no note, even once the shuttle is open again. Likewise, if she follows a way
   back by the lift and reports the place, the stairs are recorded, and a later look sends her by them.
5. **A checkpoint rules out the whole way back.** Report the first four, 14:32, 14:41 and Gate B14 at 14:48, and
   pick Bag re-check. She's told that Main security is one-way, and gets no directions or verdict for the 430 m
   on her side of it, which she could search. She has to think of picking Main security instead.
6. **Saying where she is from inside a queue can send her to rebook.** After the first four and 14:32, she
   reports the Departures Hall at 14:46, from the front of Main security's queue: missed. Through at 14:47,
   it's comfortable. The hint says to do this before joining a queue, but "Lost something?" invites it too.
7. **A delay that's entered after a late bag drop doesn't mend it.** After the first four, she hands her bags in
   at 14:37, since the flight is late, and only then enters a delay of 30. The stop stays "already closed", and
   she's told to put her bags on the belt again. An undo and a new report cure it, but nothing suggests that.
8. **The ticket's second case still shows a notice of a new route,** where it expects none. The report at 14:32
   raises it, as README.md says.

## 2027-01-08, at a860f26

**No bug found.** This review looked where the first didn't, also on the built page in Chromium.

- All 432 sets of answers, on both sides of each verdict's boundary (2,588 layovers). The thresholds, the verdict
  and the chart's margins agreed with a separate listing of the routes.
- 330 random journeys (about 7,500 states) at three screen sizes. The chart, stops, map numbers, slider, chosen
  queue and notice of a new route agreed with one another, and a reload at the end drew the same advice. I read
  each kind of reason, minute to give up and ending that they showed.
- Journeys saved by four earlier versions: midway, missed, at the desk and boarded. Each opened as it was left.
- Leaving the page and coming back, with and without the browser's cache, and a tab that was frozen while another
  reported. The browser's own restoring of fields changes no answer.
- About 2,300 clicks, to see whether another control moves under the pointer. A double click or tap on Cancel, and
  a double click on "Moved on?", each count once, even where the second half lands on another control.
- Five reports and an undo by keyboard alone with Enter held, sorting the queue times, and dark mode.

### For the owner to decide

These are new, and the eight above still stand. Each follows README.md or a ticket, but could hurt a passenger.

9. **Once it's tight, she can be sent to the riskier queue.** Fly to Kirkholm, and report the first four and 14:33.
   She's sent to Main security: 4 min spare with the usual queues, and 9 late with the longest. By West security
   it's 2 spare and 1 late. Either way she can afford a queue of 11 min, but Main's is listed up to 20 and West's
   up to 12. Should a tight route also weigh the longest queues?
10. **When two routes tie, she can be given the one that's never better.** Choose no bags, no boarding pass and 56
    min between flights. She's sent to Transfer desk 1 for her pass, and is 4 min late with the usual queues. By
    the kiosk it's 1 min late, 9 min better with the longest, and the same with the shortest, which is all that
    an unlikely route goes by. There was such a tie at 120 of the 2,588 layovers, some of them tight.
11. **She's told to rebook when walking faster would do.** Report the first four, 14:32, and Main security at 14:49:
    "No. You'll need to rebook." Choose Briskly, and it's comfortable. The verdict does say "At your pace", but
    nothing suggests hurrying, and the minute to give up (14:48) doesn't mention her pace at all.
12. **Correcting a time can change the queue that she reported.** Fly to Kirkholm, report the first four and 14:32,
    choose Main security, and report 14:45 by mistake. She undoes it and enters 14:48. The undo put the form back
    on West security, so it's "comfortable, 2 min spare", where from Main it's missed. The form and a notice name
    West, but the button reads the same. Should an undo leave the undone queue chosen?
13. **A wait or delay that's typed but not set looks as if it counts.** Fly to Kirkholm, report the first four and
    14:32, type a wait of 25 for West security, and leave the field. It goes on showing 25 while she's told that
    it's comfortable by West. Once it's set, it's tight by Main. A delay of 30 that's typed over with 0 likewise
    leaves the page's first flight comfortable. Should the field say that it hasn't been set?
