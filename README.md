# Will I Make My Connection

A transfer guide to Halcyon International, a made-up airport. You land with seventy minutes between
flights. The page works out which queues you must join, draws your way through them, and revises its
advice as you report each one passed.

1. Say where you came from and are going, where your bags are tagged to, whether you have a boarding
   pass and how easily you walk. The route and the verdict follow each answer.
2. Press **Guide me through**. Each stop has directions, your margin, and the minute at which to
   give up and head for a transfer desk.
3. Report the time at each stop, by typing it or with the slider. If you used another queue, choose it
   first. You can undo a report, enter a delay or change how you walk. A reload keeps your place.
4. If a sign shows a wait, or a way is shut, enter it under **What have you found?** and say where you are.
5. If you've left something behind, open **Lost something?** to see whether there's time to go back.

To see it change its mind, fly from San Telmo to Kirkholm and accept the usual time at each stop.

It's written in Stet, and runs in the browser with no server. Stet's pages are experimental, and this
one has been tried only in Chromium.

    stet run --watch                # serves the page, and needs Node 22.15 or later
    stet prove --thorough
    stet test --thorough --scripts

## Where the brief was open

- **The seventy minutes** run from landing to departure, so the gate closes after 55. A slider sets
  any layover from 20 to 180.
- **The page has no clock of its own.** Its advice is as of your last report.
- **Bags from abroad onto a domestic flight** are collected for customs, even if tagged through.

## The rules

- A route never goes backward through a one-way checkpoint, or uses stairs for someone who can't.
- Bag drop closes 35 minutes before departure, and the gate 15. You have to have been served by then,
  and the closing minute itself is in time. A delay moves both, and doesn't alter past reports. So it doesn't
  mend a report that was too late: undo that, and report again.
- A delay is any whole number of minutes from 0 to 180. One that you type replaces the last when you
  press Enter or **Set**, and anything else is refused. −5 and +5 stop at 0 and 180.
- While the field for a delay or a wait differs from what counts, it says that it isn't set yet, unless it's
  showing a refusal. Leaving it sets nothing. An empty field stands for no delay or no wait, but can't be set:
  type a delay of 0, or remove the wait from the list.
- Security, exit passport control and the gate want a boarding pass and no suitcase. Customs and the
  gate won't pass you while your bag is on the belt. Bag drop wants a boarding pass, and the re-check
  belt a bag that's tagged through. A kiosk or any transfer desk gives you a pass.
- Each queue, lift and shuttle has a shortest, a usual and a longest listed time. Each corridor is
  rounded up to a whole minute at your pace.
- A connection is **comfortable** only if it works with the longest queues. It's **tight** if it
  works with the usual ones, **unlikely** if it needs shorter ones, and otherwise **missed**.
- If it's missed at your pace but not at a faster one, you're told so by the verdict, before you set off too.
  The slowest pace that would do is named, with the verdict that it would bring. Stairs that you can't use
  never count. Your pace, verdict and route stay until you change pace yourself.
- You get the route with the most margin under the longest queues that you can afford. So a
  comfortable route may be slower on a usual day, because it's safer on a bad one. A tight route goes by
  the usual queues, even where another is safer with the longest.
- Of the routes with that margin, you never get one if another reaches each deadline at least as early with all
  three lengths of queue, and earlier with one.
- You can report any queue that you could reach from your last report without passing another, by a way
  that you're allowed, and whose counter would serve you. Of the gates, only your own counts. That holds
  after the connection is called missed, even at the desk. With nothing else to choose, no choice is shown.
- You're taken to have gone there by the quickest way that you're allowed, with the usual times.
- The form follows the advice until you choose, and pressing the advised stop counts as choosing it.
  Choosing changes no route or verdict. Your choice outlasts any change that leaves it possible, and a
  report, starting over or a reload clears it.
- Undoing a queue's report leaves that queue chosen, as if you had just pressed it. If it's no longer possible,
  or the report was of a place or the rebooking desk, the form follows the advice. So it does in any other tab.
- The rebooking desk is offered while you're sent there. If you've chosen it, it stays even if a delay then
  rescues you, so that "I'm at the desk" doesn't turn into "I'm at the gate".
- The form, its forecast and the minute to give up are for the queue that's chosen, and name it. If no time
  there could save the flight, the form says so. If another stop could still save it after that minute,
  you're told to try that one, and not to rebook.
- The minute to give up is for your pace, and says so. The one for walking briskly from that stop is added if
  it's later, and the form gives it if your own has passed and that one hasn't.
- If a report, an undo or any change that you enter swaps one of your stops for another, a notice
  names both. It stays until the stops ahead of you next change. Reporting another queue that does the
  advised one's job isn't announced as a swap.
- A report can't be earlier than the one before it, or twelve hours or more after landing.
- Starting over forgets your reports and any delay, wait or closure, so it asks first, unless you've boarded.
- When a press changes the stops ahead, a wait, a closure or the advice to walk faster, the controls move. So
  they ignore the pointer for half a second, and a double click counts once. So they do while you're looking
  at a way back, if you change your answer on stairs or its warning of a slow lift or shuttle comes or goes.
- A change is dropped if another tab has saved one that this tab hasn't shown yet. It then catches up.
- A saved journey whose reports don't join up isn't believed, and the page starts from the questions.

### What you find on the way

- You can enter a **posted wait** for any queue but the plane's door, a gate or a transfer desk. It's a whole
  number from 0 to 120, is confirmed or refused as a delay is, and replaces that queue's last.
- A wait above the listed usual time raises the queue's three times by the excess. One below it lowers only
  the usual time, and no further than the listed shortest. Directions and stops give the times that now
  count, and say where they come from. The table of listed times doesn't change.
- You can mark any of those queues, any one lift or the shuttle as **shut**. Nothing shut is used by a route,
  offered as a choice or recorded in a new report. Earlier reports stay as they are.
- A choice that's no longer possible is cleared, and doesn't come back when the way is opened again.
- No wait or closure makes a connection comfortable that wouldn't be without it.
- If no route to your flight is left, you're told that there's no open way to your gate, shown no margins, and
  sent to the nearest desk. A way to a desk passes no queue but the plane's door.
- If you need a desk and none can be reached, you're told to stay where you are and ask staff, and so you
  are by the minute to give up. "Ask staff here" then takes the rebooking desk's place among the choices.
- Waits and closures are listed together, and each can be removed. A shut queue keeps its wait. They outlast
  reports, undos and a reload.

### Saying where you are

- You can report a time at any place that you could reach from your last report by an open way that you're
  allowed, without passing a queue. That includes where you already are, and where a shut queue begins.
  So if a lift breaks behind you, say where you are before you mark it shut.
- It's a report like any other, so it can be undone, and clears your choice of queue. It changes nothing that
  you hold, is never too late, and doesn't count in the numbering of your stops.
- The next queue counts in full from that minute, so the page tells you to do this before you join one.

### Retracing your steps

- From your first report until you board, **Lost something?** lists your reports, newest first, named as in
  your stops and with their times. You pick where you last had it.
- The directions lead from where you are to where that report left you, by the recorded way, in reverse.
  They name each place where you turn round. You walk past counters, even shut ones, and keep what you hold.
- You're given the minutes at your present pace with the usual times, the time that you'd get there, counted
  from your last report, and the verdict that reporting that place at that time would bring. No time is
  allowed for searching. If you'd get there too late for any report, twelve hours after landing, it's missed.
- A way back is comfortable only if it's still so with its own lifts and shuttle at their longest. If it's
  comfortable only with their usual times, it's called tight, and you're told why. Only there does its verdict
  differ from the one that the report would bring.
- If there's nothing to retrace, you're told that you're still there, and invited to say where you are.
- A way back never passes a one-way checkpoint, which includes the plane's door and the doors to the Baggage
  Hall. If you came through one, it's named and bars the whole way, so there are no directions, time or verdict.
- Nor does it use stairs that you can't, or anything that's shut. It takes the lift, stairs or tunnel beside
  that part, and says so. If that's ruled out too, you're told why, and there's no way back.
- Whatever you pick, you're told that staff can look for it if you don't go back yourself.
- Looking changes no report, route, margin or verdict, and isn't drawn on the map. It raises no notice of a new
  route, and clears none. It follows any change that you enter. A report, an undo, starting over or a reload
  clears your pick, and folds it back to one line.

## Limits

- The page takes you to be where you last reported. So say where you are before you join a queue, and before you
  mark a lift behind you as shut, or you may be sent to rebook when you needn't.
- A way back follows the recorded way, which may not be the one that you walked, and leaves unsearched any part
  that it has to swap. Even a comfortable one allows no time for searching.
- A browser that's killed may lose its last minute of saves, and so your latest report.
- A save that was edited by hand is believed, so long as its reports join up.

## What's proved

All of this goes by what you've entered. You're taken to set off at the minute of your last report and to keep
your pace. The way behind you is the one that was recorded, which is the quickest that you were allowed when you
made each report, and may not be the one that you walked.

**Each piece of advice,** whatever the answers, the waits, the closures, the place and the time left:

- There's always advice until you've boarded. With nothing shut, there's always a way to your gate and to a
  desk. You're told that one of them can't be reached only when it can't.
- The route starts where you are and has no gaps. It never goes backward through a checkpoint. If you
  can't use stairs it has none, and changes floor only by lift. It uses nothing that's shut. That all goes
  for a route to a desk too, which also has no queue but the plane's door.
- A route to your flight has passport control if it crosses the border, security if you're unscreened,
  a stop for a boarding pass if you lack one, and reclaim, customs, bag drop and security if your bag
  is on the belt.
- Each queue, lift and shuttle counts at exactly its listed time, as changed by any posted wait, and each
  corridor is rounded up to the next minute.
- A comfortable route meets both deadlines with any mixture of times up to the longest, as listed or as
  raised by a wait. A tight one meets them with the usual times, and an unlikely one with the shortest.
- A comfortable connection is still comfortable without any or all of your waits and closures.
- No other route would earn a better verdict. So it's "missed" only when no route that you're allowed to take
  is in time at your pace, even with the shortest queues.
- No other route has more margin with the queues that your verdict rests on: the longest if it's comfortable,
  the usual if it's tight, and otherwise the shortest. With other queues, another route may have more.
- No other route reaches each deadline at least as early with all three lengths of queue, and earlier with one.
- The margin is exact: you can lose that many minutes, and not one more. So are the chart's closing
  time, finishing time and margin for each deadline.

**Walking faster,** wherever you are until you've boarded:

- If any faster pace would save your flight, one is found, and it's the slowest that would. Changing to it brings
  the verdict that was promised, which is never "missed". Showing it just when it's missed is only tested.
- The minute to give up for walking briskly is the one that you'd be given if you changed to that pace.

**The queues and places that you can choose,** wherever you are until you've boarded:

- Every queue that you could reach without passing another, and be served at, is offered. No other is.
- The way that's recorded is one that you're allowed, and none is quicker with the usual times. If you went
  to that queue by another way, you still come out at the same place, with the same pass and bag.
- The stop that's marked as advised is the one that you were sent to.
- Every place that you could reach without passing a queue is offered, by the quickest way. No other is. A
  report of one puts you there, is never too late, and changes neither what you hold nor the count of stops.

**Your next report,** at any minute of the twelve hours, if nothing else is changed first:

- A report of any stop or place that's offered is taken, unless it's earlier than your last. It brings
  the verdict that was forecast for that minute.
- The minute at which to give up on it is exact. Report the stop by then and your connection isn't
  missed, and any later and it is. If a stop has no such minute, it's missed whenever you report it.
- If no route from that queue could save the flight a minute later, you're told to get help, and otherwise you
  aren't. The way to rebook leads from that queue to the desk that's named. One is named if any can be reached.
- If the advised stop and the way to it take no longer than your verdict allowed for, the verdict gets no worse.
  So a comfortable connection stays comfortable through any listed queues, if you follow the advice.
- Undoing a queue's report, and entering the same time for the queue that it was of, gives the same journey.
  That the form is left on that queue is only tested.
- A report is marked too late exactly when bag drop or the gate had closed.

**Your whole way,** which is all that you've reported and then the route ahead, after any mixture of
reports of any queues or places, undos, delays, waits, closures and changes of walking:

- It runs from your plane to your own next plane, or to a desk if that's missed. If you can't reach one,
  it ends where you are. It has no gaps, and never goes backward through a checkpoint.
- Unless it's missed, it has every stop that your answers call for, including those for a bag
  that's tagged only this far or is entering the country.
- Its stops are in a workable order. You have a boarding pass by security, exit passport control, bag
  drop and the gate, and no suitcase at any of them but bag drop. Your bag isn't left on the belt at
  customs or the gate, and goes on the re-check belt only if it's tagged through.
- No report takes you by stairs while you can't use them, by a way that's shut, or through bag drop or the
  gate after it has closed. That goes by your walking, closures and delay as they stood when you made it.
- Reports stay in order, and none is ever rewritten. An undo removes just the last one.

**A look back,** to any of your reports, until you've boarded:

- The way back is the recorded way in reverse, without the counters. A part is swapped only if it's shut or is
  stairs that you can't use, and then for another way between the same two places.
- It's a way that you're allowed, with no queue, so it never goes backward through a checkpoint. It ends where
  that report left you, and you keep what you hold. Its minutes are the usual times at your pace.
- If it's called comfortable, you can go back and then on to your flight, and meet both deadlines, with every
  lift, shuttle and queue at its longest. One minute of searching can still spoil that.
- You can report that place, and doing so at the time that's given brings the verdict that's given. The one
  exception is where that would be comfortable, and wouldn't with the way back at its longest: it's called tight.
- If you'd get there after the gate has closed, or too late for any report, the verdict is "missed".
- You're told that you're still there if no later report has moved you, and only then.
- You're told that you can't go back only if you came through something one-way, or if you can't use stairs and
  changed floor where the lift is now shut.

### Where the proofs stop

- They take the airport's tables as given: its distances, zones, floors and listed times, and the
  three walking speeds.
- They don't say that a counter serves everyone it should. If `admits` in `rules/routes.stet` refused
  too many people, a verdict could be too gloomy, and only the tests would notice.
- They cover the answers that `rules/` works out, and suppose that memory doesn't run out. Handing your
  entries to those rules, and showing their answers on the page, is only tested.

## What's checked as the page runs

- A saved journey is tested as it's read, to see that its reports are in order and make one allowed
  path. It doesn't record your walking, closures or delay at each report, so one that was edited by hand
  could have stairs, a shut way or a late bag drop behind you.
- Each report is tested against where you are, how you walk and what's shut, and refused if you couldn't have
  taken that way. The proofs about your whole way rest on that test, and show that each offered stop passes.
- Each time that advice is worked out, the search is checked to be the one for your current answers, waits
  and closures.

## What's only tested

- That no counter refuses too many. A plain model has its own copy of the rules and its own search.
  It's compared with the guide on both sides of each verdict's boundary for every set of answers, and
  after each event of generated journeys that have reports, choices, places, undos, delays, waits, closures
  and changes of walking. After each event, it also finds the queues and places to offer, the quickest way to
  each, and whether the gate and a desk can be reached, and retraces the way to each earlier report. It searches
  for a route that's never later than yours and sometimes earlier, too.
- That the way recorded for the advised stop is the one in your directions, from every place, with
  nothing shut and with generated closures.
- That no route from your plane has a needless stop, for every set of answers with no wait or closure.
- That by the time you're told to give up on the advised queue, no other could save you. That's tried from
  every place, with no wait or closure. With one, you may be told to try another.
- That the desk you're sent to is the nearest, and which ways can be shut or given a wait.
- When the brisk minute to give up is shown, and when a field says that it isn't set.
- That few routes tie, so that comparing them is quick.
- When your choice is kept and cleared, and which stop you're told to try in place of a detour.
- That looking back saves nothing and changes nothing else on the page, and when your pick is cleared. So are
  the places to turn round, which obstacle is named, and the notes that a way back leaves something out or
  has no open way on to your gate.
- Reading a typed delay. Each from 0 to 180 is typed, and both closing times are read back.
- Reading a typed wait, at both limits and with text that has to be refused.
- All that's drawn and worded: the directions, the figures and their colors, the sliders, the map and
  the chart. Page tests compare those with answers worked out by hand.
- The listed queue times and the gates' names, which tests read back in full. The distances are only
  tested where a page test's route happens to use them.
- Reading and showing a time of day, saving, the notice of a new route, double clicks, and using two
  tabs at once.

## The code

Under site/src, `airport/` has the building as tables, and `rules/` has the routes, the deadlines and
the verdict, with no vars or views. Start at `rules/promises.stet`, `rules/forecasts.stet` and
`rules/guide.stet`. `rules/choices.stet` has what can be reported next, `rules/conditions.stet` her waits
and closures, `rules/retracing.stet` the way back, `rules/hurrying.stet` what a faster pace would do, and
`rules/ties.stet` the choice between routes with the same margin. `state.stet` holds the journey, `words/` has
the wording, and `views/` and `map/` draw it.

Saved journeys are tested against the airport, so after you change its tables or `admits`, `stet check`
asks you to confirm with `stet accept` that the old ones still pass. A new zone or gate also needs a
row in the tables of `rules/dead_ends.stet`.

It uses Stet's look, icons, dialog, extra/zoomable for the map and extra/data_table for the queue
times. It leaves out toasts, since the notice of a new route has to stay until her stops change; tabs,
since the map, the stops and the deadlines are meant to be read together; and extra/undo, since the
saved reports are a history already. Ways, places and reports are picked from plain selects, and not combobox or menus,
since the lists are short and a phone's own picker needs no typing. The icon set has no staircase, so that one is drawn by hand.
