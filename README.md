# Will I Make My Connection

This page guides you through a transfer at Halcyon International, a made-up airport. You land with seventy
minutes between flights, and want to know whether you'll make it. The page asks a few questions, works out which
queues you must join, and draws your way through them. As you report the time at each stop, it tells you what to
do next, how many minutes you have to spare, and when to give up and head for a transfer desk.

It answers with one of four verdicts. Your connection is **comfortable** if it works with the longest queues that
the airport lists, **tight** if it works with the usual ones, **unlikely** if it needs shorter ones, and otherwise
**missed**.

## Take one journey

The page is written in Stet, and runs in your browser with no server behind it. To start it, you need Stet and
Node 22.15 or later. Run this in the project's folder, and open the address that it prints.

    stet run --watch

1. Under "Where are you flying next?", choose **Kirkholm**. Leave the other answers as they are: you came from San
   Telmo, your bags are tagged all the way, you have your boarding pass, you walk steadily, and you landed at 14:00
   with 70 minutes between flights. The page says "Probably, but it's tight.", and your stops include Main security.
2. Press **Guide me through**. The page shows your first stop, and asks what time you finished it.
3. Enter each time below, and press the button beside it. The margins are for the usual queues and the longest.

| Your stop | Enter | Press | The page then says | Usual queues | Longest queues |
|-|-|-|-|-|-|
| Leave the plane | 14:05 | I'm off the plane | Probably, but it's tight. | 3 min spare | 32 min late |
| Arrivals passport control | 14:19 | I'm through passport control | Probably, but it's tight. | 3 min spare | 22 min late |
| Baggage reclaim | 14:26 | I have my bags | Probably, but it's tight. | 3 min spare | 14 min late |
| Customs | 14:29 | I'm through customs | Probably, but it's tight. | 3 min spare | 11 min late |
| Bag re-check | 14:32 | I've been served at bag drop | Yes, it's comfortable. | 3 min spare | 0 min spare |
| West security | 14:47 | I'm through security | Yes, it's comfortable. | 3 min spare | 3 min spare |
| Gate A6 | 14:52 | I'm at the gate | You made it. | | |

The page changes its mind at 14:32, when it says "New route: use West security instead of Main security." Going by
West security takes two minutes more on a usual day. But you now have time for even its longest queue, and you don't
have time for the longest at Main security.

On the way, you can also undo a report, enter a delay, change how you walk, or say that you used another queue.
If a sign shows a wait or a way is shut, enter that under **What have you found?** If you've left something
behind, open **Lost something?** to see whether there's time to go back. A reload keeps your place.

## What you can rely on

The advice is proved, for any answers and whatever you enter on the way. A route never goes backward through a
one-way checkpoint, uses stairs that you can't, or leaves out a stop that you need. Bag drop and the gate are each
checked to the minute. A connection is called comfortable only if it works with the longest listed queues, and
missed only if no route is in time at your pace. The minute at which you're told to give up is exact.

The page around that advice is only tested. That includes reading what you type, the wording, the map, saving, and
using two tabs. It's also only tested that no counter turns away someone it should serve, which would make a verdict
too gloomy. The airport's distances and queue times are taken as given. Stet's pages are experimental, and this one
has been tried only in Chromium.

The rest of this file has [the rules](#the-rules), their [limits](#limits), the details of
[what's proved](#whats-proved) and [what's only tested](#whats-only-tested), and a guide to [the code](#the-code).

## The rules

### Time and deadlines

- The minutes between flights run from landing to departure, so with seventy the gate closes after 55. A slider
  sets any layover from 20 to 180. Until you set off, the route and the verdict follow each of your answers.
- Bag drop closes 35 minutes before departure, and the gate 15. You have to have been served by then, and the
  closing minute itself is in time.
- A delay moves both deadlines, and doesn't alter past reports. To mend a report that was too late before you
  entered the delay, undo it and report again.
- The page has no clock of its own. Its advice is as of your last report.
- Each queue, lift and shuttle has a shortest, a usual and a longest listed time. Each corridor is rounded up to a
  whole minute at your pace.

### Routes and verdicts

- A route never goes backward through a one-way checkpoint, or uses stairs for someone who can't.
- Bags from abroad onto a domestic flight are collected for customs, even if they're tagged through.
- Security, exit passport control and the gate want a boarding pass and no suitcase. Customs and the gate won't
  pass you while your bag is on the belt. Bag drop wants a boarding pass, and the re-check belt wants a bag that's
  tagged through. A kiosk or any transfer desk gives you a pass.
- You get the route with the most margin under the queues that your verdict rests on: the longest if it's
  comfortable, the usual if it's tight, and otherwise the shortest. So a comfortable route may be slower on a usual
  day, and a tight route is kept even where another is safer with the longest queues.
- When routes have the same margin, you never get one if another reaches each deadline at least as early with all
  three lengths of queue, and earlier with one.
- If a report, an undo or any change that you enter swaps one of your stops for another, a notice names both. It
  stays until the stops ahead of you next change. Reporting another queue that does the advised one's job isn't
  announced as a swap.

### Hurrying and giving up

- If your connection is missed at your pace but not at a faster one, a line under the verdict says so, even before
  you set off. It names the slowest pace that would do, and the verdict that it would bring, and never counts on
  stairs that you can't use. Your pace, verdict and route stay as they are until you change pace yourself.
- The minute to give up on a queue is for your pace, and says so. If another stop could still save your flight
  after that minute, you're told to try that one, and not to rebook. If no time at the queue could save your flight,
  the form says so instead.
- You're also given the minute to give up if you walk briskly from that queue, provided that it's later than your
  own and hasn't passed.
- If your connection is missed, you're sent to the nearest transfer desk, by a way that passes no queue but the
  plane's door. If that's because closures leave no route to your flight, you're told that there's no open way to
  your gate, and are shown no margins.
- If you need a desk and none can be reached, both the instruction and the minute to give up tell you to stay where
  you are and ask staff. "Ask staff here" then takes the rebooking desk's place among the choices.

### Reporting a stop

- You give the time by typing it or with the slider. It can't be earlier than your last report, or twelve hours or
  more after landing.
- You can report any queue that you could reach from your last report without passing another, by a way that you're
  allowed, if its counter would serve you. Of the gates, only your own counts. You still can once your connection is
  called missed, even from the desk. If there's nothing else to choose, no choice is shown.
- You're taken to have gone there by the quickest way that you're allowed, with the usual times.
- The form, its forecast and the minute to give up are for the queue that's chosen, and name it. They follow the
  advice until you choose, and pressing the advised stop counts as choosing it. Choosing changes no route or verdict.
- Your choice outlasts any change that leaves it possible. It's cleared by a report, starting over, a reload, or a
  change that makes it impossible, and doesn't come back when a shut way is opened again.
- The rebooking desk is offered while you're sent there. If you've chosen it, it stays even if a delay then rescues
  you, so that "I'm at the desk" doesn't turn into "I'm at the gate".
- Undoing a queue's report leaves that queue chosen in that tab, as if you had just pressed it. The form follows the
  advice instead if that queue is no longer possible, if the report was of a place or the rebooking desk, and in any
  other tab.

### Saying where you are

- You can report a time at any place that you could reach from your last report by an open way that you're allowed,
  without passing a queue. That includes where you already are, and where a shut queue begins.
- A report of a place can be undone like any other, and clears your choice of queue. It changes nothing that you
  hold, is never too late, and doesn't count in the numbering of your stops.
- The next queue counts in full from that minute, so the page tells you to say where you are before you join one.

### Delays, waits and closures

- A delay is a whole number of minutes from 0 to 180, and −5 and +5 stop at those limits. A **posted wait** is a
  whole number from 0 to 120, for any queue but the plane's door, a gate or a transfer desk.
- A delay or a wait that you type counts when you press Enter or **Set**, and not when you leave its field. It then
  replaces the last delay, or that queue's last wait. Anything but a whole number in its range is refused.
- While either field differs from what counts, it says that it isn't set yet, unless it's showing a refusal. An empty
  field stands for no delay or no wait, but a field that you've emptied can't be set. To take one back, type a delay
  of 0, or remove the wait from the list.
- A wait above the listed usual time raises the queue's three times by the excess. A wait below it lowers only the
  usual time, and no further than the listed shortest. Directions and stops give the times that now count, and say
  where they come from. The table of listed times doesn't change.
- You can mark as **shut** any queue that takes a wait, any one lift, or the shuttle. Nothing shut is used by a route,
  offered as a choice or recorded in a new report. Earlier reports stay as they are.
- No wait or closure makes a connection comfortable that wouldn't be without it.
- Waits and closures are listed together, and each can be removed. They outlast reports, undos and a reload, and a
  shut queue keeps its wait.

### Going back for something

- From your first report until you board, **Lost something?** lists your reports, newest first, named as in your
  stops and with their times. You pick where you last had it. Whatever you pick, you're told that staff can look for
  it if you don't go back yourself.
- The directions lead from where you are to where that report left you, by the recorded way in reverse, and name each
  place where you turn round. You walk past counters, even shut ones, and keep what you hold. If there's nothing to
  retrace, you're told that you're still there, and invited to say where you are.
- You're given the minutes that it takes at your present pace with the usual times, and the time that you'd get
  there, counted from your last report.
- You're also given the verdict that reporting that place at that time would bring, with one exception. If that
  would be comfortable, but not with the way back's own lifts and shuttle at their longest, it's called tight, and
  you're told why. If you'd get there too late for any report, twelve hours after landing, it's missed.
- A way back never passes a one-way checkpoint, which includes the plane's door and the doors to the Baggage Hall. If
  you came through one, it's named and bars the whole way, so there are no directions, time or verdict.
- A way back never uses stairs that you can't, or anything that's shut. It takes the lift, stairs or tunnel beside
  that part, and says so. If that's ruled out too, you're told why, and there's no way back.
- Looking at a way back changes no report, route, margin or verdict, and isn't drawn on the map. It neither raises
  nor clears a notice of a new route. The way back follows any change that you enter. A report, an undo, starting
  over or a reload clears your pick, and folds the panel back to one line.

### Saving, tabs and double clicks

- Your journey is saved in the browser. If a saved journey's reports don't join up, it isn't believed, and the page
  starts from the questions.
- A change is dropped if another tab has saved one that this tab hasn't shown yet. This tab then catches up.
- Starting over forgets your reports and any delay, wait or closure, so it asks first, unless you've boarded or
  there's nothing to forget.
- When the controls move, they ignore the pointer for half a second, so that a double click counts once. That happens
  when a press changes your reports, the stops ahead, a wait, a closure or the advice to walk faster, and when the
  minute for walking briskly comes or goes. While you're looking at a way back, it also happens when your answer on
  stairs changes, and when the warning of a slow lift or shuttle comes or goes.

## Limits

- The page takes you to be where you last reported. Say where you are before you join a queue, and before you mark a
  lift behind you as shut, or you may be sent to rebook when you needn't.
- A way back follows the recorded way, which may not be the one that you walked, and leaves unsearched any part that
  it has to swap. No way back allows time for searching, so one minute of that can spoil even a comfortable one.
- A browser that's killed may lose its last minute of saves, and so your latest report.
- A save that was edited by hand is believed, so long as its reports join up. A save doesn't record your walking,
  closures or delay at each report, so an edited one could have stairs, a shut way or a late bag drop behind you.

## What's proved

Every proof goes by what you've entered. You're taken to set off at the minute of your last report and to keep your
pace. The way behind you is the one that was recorded.

**Each piece of advice,** whatever the answers, the waits, the closures, the place and the time left:

- There's always advice until you've boarded. With nothing shut, there's always a way to your gate and to a desk.
  You're told that one of them can't be reached only when it can't.
- A route, to your flight or to a desk, starts where you are and has no gaps. It never goes backward through a
  checkpoint, and uses nothing that's shut. If you can't use stairs it has none, and changes floor only by lift. A
  route to a desk has no queue but the plane's door.
- A route to your flight has passport control if it crosses the border, security if you're unscreened, a stop for a
  boarding pass if you lack one, and reclaim, customs, bag drop and security if your bag is on the belt.
- Each queue, lift and shuttle counts at exactly its listed time, as changed by any posted wait, and each corridor is
  rounded up to the next minute.
- A comfortable route meets both deadlines with any mixture of times up to the longest, as listed or as raised by a
  wait. A tight one meets them with the usual times, and an unlikely one with the shortest.
- A comfortable connection is still comfortable without any or all of your waits and closures.
- No other route would earn a better verdict. So it's missed only when no route that you're allowed to take is in
  time at your pace, even with the shortest queues.
- No other route has more margin with the queues that your verdict rests on, though one may with other queues. Nor
  does any reach each deadline at least as early with all three lengths of queue, and earlier with one.
- The margin is exact: you can lose that many minutes, and not one more. The chart's closing time, finishing time and
  margin for each deadline are exact too.

**Walking faster,** wherever you are until you've boarded:

- If any faster pace would save your flight, one is found, and it's the slowest that would. Changing to it brings the
  verdict that was promised, which is never "missed".
- The minute to give up for walking briskly is the one that you'd be given if you changed to that pace.

**The queues and places that you can choose,** wherever you are until you've boarded:

- Every queue that you could reach without passing another, and be served at, is offered. No other is.
- The way that's recorded is one that you're allowed, and none is quicker with the usual times. If you went to that
  queue by another way, you still come out at the same place, with the same pass and bag.
- The stop that's marked as advised is the one that you were sent to.
- Every place that you could reach without passing a queue is offered, by the quickest way. No other is. A report of
  one puts you there, is never too late, and changes neither what you hold nor the count of stops.

**Your next report,** at any minute of the twelve hours, if nothing else is changed first:

- A report of any stop or place that's offered is taken, unless it's earlier than your last. It brings the verdict
  that was forecast for that minute, and is marked too late exactly when bag drop or the gate had closed.
- The minute at which to give up on a stop is exact. Report the stop by then and your connection isn't missed, and
  any later and it is. If a stop has no such minute, it's missed whenever you report it.
- If no route from that queue could save the flight a minute later, you're told to get help, and otherwise you
  aren't. The way to rebook leads from that queue to the desk that's named. One is named if any can be reached.
- If the advised stop and the way to it take no longer than your verdict allowed for, the verdict gets no worse. So a
  comfortable connection stays comfortable through any listed queues, if you follow the advice.
- Undoing a queue's report, and entering the same time for the queue that it was of, gives the same journey.

**Your whole way,** which is all that you've reported and then the route ahead, after any mixture of reports of any
queues or places, undos, delays, waits, closures and changes of walking:

- It runs from your plane to your own next plane, or to a desk if that's missed. If you can't reach one, it ends where
  you are. It has no gaps, and never goes backward through a checkpoint.
- Unless it's missed, it has every stop that your answers call for, including those for a bag that's tagged only this
  far or is entering the country.
- Its stops are in a workable order. You have a boarding pass by security, exit passport control, bag drop and the
  gate, and no suitcase at any of them but bag drop. Your bag isn't left on the belt at customs or the gate, and goes
  on the re-check belt only if it's tagged through.
- No report takes you by stairs while you can't use them, by a way that's shut, or through bag drop or the gate after
  it has closed. That goes by your walking, closures and delay as they stood when you made it.
- Reports stay in order, and none is ever rewritten. An undo removes just the last one.

**A look back,** to any of your reports, until you've boarded:

- The way back is the recorded way in reverse, without the counters. A part is swapped only if it's shut or is stairs
  that you can't use, and then for another way between the same two places.
- It's a way that you're allowed, with no queue, so it never goes backward through a checkpoint. It ends where that
  report left you, and you keep what you hold. Its minutes are the usual times at your pace.
- If it's called comfortable, you can go back and then on to your flight, and meet both deadlines, with every lift,
  shuttle and queue at its longest.
- You can report that place, and doing so at the time that's given brings the verdict that's given. The one exception
  is where that would be comfortable, and wouldn't with the way back at its longest: it's called tight.
- If you'd get there after the gate has closed, or too late for any report, the verdict is "missed".
- You're told that you're still there if no later report has moved you, and only then.
- You're told that you can't go back only if you came through something one-way, or if you can't use stairs and
  changed floor where the lift is now shut.

### Where the proofs stop

The proofs cover the answers that `rules/` works out, and suppose that the machine's memory doesn't run out. They take
the airport's tables as given: its distances, zones, floors and listed times, and the three walking speeds. They don't
say that a counter serves everyone it should, so if `admits` in `rules/routes.stet` refused too many people, a verdict
could be too gloomy, and only the tests would notice.

## What's checked as the page runs

- A saved journey is checked as it's read, to see that its reports are in order and make one allowed path.
- Each report is checked against where you are, how you walk and what's shut, and is refused if you couldn't have taken
  that way. The proofs about your whole way rest on that check, and show that each offered stop passes it.
- Each time that advice is worked out, the search is checked to be the one for your current answers, waits and closures.

## What's only tested

**The advice:**

- No counter refuses too many people. A plain model has its own copy of the rules and its own search. It's compared
  with the guide on both sides of each verdict's boundary for every set of answers, and after each event of generated
  journeys that have reports, choices, places, undos, delays, waits, closures and changes of walking. After each event,
  it also finds the queues and places to offer, the quickest way to each, and whether the gate and a desk can be
  reached. It retraces the way to each earlier report, and looks for a route that's never later than yours and
  sometimes earlier.
- The way that's recorded for the advised stop is the one in your directions. That's tried from every place, with
  nothing shut and with generated closures.
- No route from your plane has a needless stop. That's tried for every set of answers, with no wait or closure.
- By the time that you're told to give up on the advised queue, no other could save you. That's tried from every place,
  with no wait or closure. With a wait or a closure, you may be told to try another queue.
- The desk that you're sent to is the nearest, and just the right ways can be shut or given a wait.
- Few routes tie, so comparing them is quick.
- The right stop is named for you to try in place of a detour.
- A way back names the right places to turn round and the right obstacle, and says when it leaves something out or has
  no open way on to your gate.

**The page:**

- Your entries reach the rules, and their answers reach the page. Page tests compare all that's drawn and worded with
  answers that were worked out by hand: the directions, the figures and their colors, the sliders, the map and the
  chart. The journey at the top of this file is one of those tests.
- A faster pace is shown just when your connection is missed, and the minute for walking briskly just when it helps.
- Your choice of queue is kept and cleared as the rules say, and an undo leaves the form on the undone queue.
- Looking back saves nothing and changes nothing else on the page, and your pick is cleared as the rules say.
- Times of day, delays and waits are read and shown correctly, and a field says when it isn't set. Each delay from 0 to
  180 is typed, and both closing times are read back. A wait is typed at both limits, and as text that has to be refused.
- The listed queue times and the gates' names are read back in full. The distances are only tested where a page test's
  route happens to use them.
- Saving, the notice of a new route, double clicks and using two tabs at once follow the rules.

## The code

A change has to pass both of these commands. Together they take ten minutes or more.

    stet prove --thorough
    stet test --thorough --scripts

The code is under site/src. A file's tests are beside it, and `helpers.tests` has the steps that page tests share.

| Where | What it has |
|-|-|
| `airport/` | The building, its queues, its rides and its flights, as tables |
| `rules/` | The routes, the deadlines and the verdict, with their claims, and with no vars or views |
| `model/` | Only tests: the plain model, its comparisons with the guide, and the journeys that both are taken on |
| `state.stet` | The saved journey, each change to it, and the advice that follows from it |
| `words/` | The wording |
| `app.stet`, `views/`, `map/` | What's drawn |

In `rules/`, start at `promises.stet`, which says what's proved of the advice and of your whole way, and `guide.stet`,
which gives that advice. The other promises are in `forecasts.stet`, for the next report, and in `undo_promises.stet`,
`retracing_promises.stet` and `hurrying_promises.stet`.

| In `rules/` | What it works out |
|-|-|
| `trip.stet`, `conditions.stet`, `journey.stet`, `clock.stet` | Your answers, your waits and closures, your reports, and times of day |
| `routes.stet`, `moves.stet`, `search.stet` | Which ways are allowed, and the best route. `dead_ends.stet` proves that with nothing shut there is one |
| `ties.stet` | The choice between routes with the same margin. `dictionary_order.stet` helps to prove it |
| `deadlines.stet`, `margins.stet` | How long a route takes, and the minutes to spare |
| `stages.stet`, `approaches.stet`, `choices.stet` | A route's stops, the three kinds of report, and what can be reported next |
| `fallback.stet`, `hurrying.stet`, `last_chances.stet` | When to give up, what a faster pace would do, and which of those minutes are shown |
| `retracing.stet` | The way back |

In `views/`, `guidance.stet` lays out the controls on the way. `minutes_field.stet` is the field for both a delay and a
wait, and `report_choice.stet` keeps a choice of queue or of place. `settling.stet` is the guard against double clicks,
and lists all that sets it off, so start there if you add a line that moves the controls.

The model, the spec functions, and the 35s and 15s in the claims repeat the code's rules on purpose. Don't merge them
with the code that they check, or one slip would change both.

Saved journeys are checked against the airport, so after you change its tables or `admits`, `stet check` asks you to
confirm with `stet accept` that the old ones still pass. A new zone or gate also needs a row in the tables of
`rules/dead_ends.stet`.

The page uses Stet's look, icons and dialog, extra/zoomable for the map, and extra/data_table for the queue times. It
leaves out toasts, since the notice of a new route has to stay until the stops change; tabs, since the map, the stops
and the deadlines are meant to be read together; and extra/undo, since the saved reports are a history already. Ways,
places and reports are picked from plain selects, and not combobox or menus, since the lists are short and a phone's own
picker needs no typing. The icon set has no staircase, so that one is drawn by hand.
