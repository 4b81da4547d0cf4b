# Will I Make My Connection

A transfer guide to Halcyon International, a made-up airport. You land with seventy minutes between
flights. The page works out which queues you must join, draws your way through them, and revises its
advice as you report each one passed.

1. Say where you came from and are going, where your bags are tagged to, whether you have a boarding
   pass and how easily you walk. The route and the verdict follow each answer.
2. Press **Guide me through**. Each stop has directions, your margin, and the minute at which to
   give up and head for a transfer desk.
3. Report the time at each stop, by typing it or with the slider. You can undo a report, add a delay
   or change how you walk. A reload keeps your place.

To see it change its mind, fly from San Telmo to Kirkholm and accept the usual time at each stop.

It's written in Stet, and runs in the browser with no server. Stet's pages are experimental, and this
one has been tried only in Chromium.

    stet run --watch                # serves the page, and needs Node 22.15 or later
    stet prove --thorough
    stet test --thorough --scripts

## Questions for the owner

- **Should she be able to say which queue she used?** She can report only the stop that's advised. If a
  delay swaps that stop while she's in its queue, and she stays there, the page puts her beyond the wrong
  checkpoint, and its verdict may be too hopeful. For now she has to report first, and then add the delay.
- **Are the counters' rules right?** The brief gives none, so those under "The rules" are made up.
- **Does a save that was edited by hand matter?** One with stairs or a late bag drop behind her is
  believed. Saving her walking and the delay with each report would catch only a careless edit.
- **Should her last report outlast a browser that's killed?** That can lose a minute of saves. Stet's
  `:unsent` storage wouldn't, but journeys that are saved already would have to be moved to it.

## Where the brief was open

- **The seventy minutes** run from landing to departure, so the gate closes after 55. A slider sets
  any layover from 20 to 180.
- **The page has no clock of its own.** Its advice is as of your last report.
- **Bags from abroad onto a domestic flight** are collected for customs, even if tagged through.

## The rules

- A route never goes backward through a one-way checkpoint, or uses stairs for someone who can't.
- Bag drop closes 35 minutes before departure, and the gate 15. You have to have been served by then,
  and the closing minute itself is in time. A delay moves both, and doesn't alter past reports.
- A delay is any whole number of minutes from 0 to 180. One that you type replaces the last when you
  press Enter or **Set**, and anything else is refused. −5 and +5 stop at 0 and 180.
- Security, exit passport control and the gate want a boarding pass and no suitcase. Customs and the
  gate won't pass you while your bag is on the belt. Bag drop wants a boarding pass, and the re-check
  belt a bag that's tagged through. A kiosk or any transfer desk gives you a pass.
- Each queue, lift and shuttle has a shortest, a usual and a longest listed time. Each corridor is
  rounded up to a whole minute at your pace.
- A connection is **comfortable** only if it works with the longest queues. It's **tight** if it
  works with the usual ones, **unlikely** if it needs shorter ones, and otherwise **missed**.
- You get the route with the most margin under the longest queues that you can afford. So a
  comfortable route may be slower on a usual day, because it's safer on a bad one.
- If a report, an undo, a delay or a change of walking swaps one of your stops for another, a notice
  names both. It stays until the stops ahead of you next change.
- A report can't be earlier than the one before it, or twelve hours or more after landing.
- Starting over forgets your reports and any delay, so it asks first, unless you've boarded.
- When a press changes the stops ahead, the controls move. So they ignore the pointer for half a second,
  and a double click counts once.
- A change is dropped if another tab has saved one that this tab hasn't shown yet. It then catches up.
- A saved journey whose reports don't join up isn't believed, and the page starts from the questions.

## What's proved

**Each piece of advice,** whatever the answers, the place and the time left:

- There's always advice until you've boarded. The search ends, and the airport has no dead ends.
- The route starts where you are and has no gaps. It never goes backward through a checkpoint. If you
  can't use stairs it has none, and changes floor only by lift. That goes for a route to a desk too.
- A route to your flight has passport control if it crosses the border, security if you're unscreened,
  a stop for a boarding pass if you lack one, and reclaim, customs, bag drop and security if your bag
  is on the belt.
- Each queue, lift and shuttle counts at exactly its listed time, and each corridor is rounded up to
  the next minute.
- A comfortable route meets both deadlines with any mixture of times up to the longest listed. A tight
  one meets them with the usual times, and an unlikely one with the shortest.
- No route would earn a better verdict, or have more margin with the queues that it's planned for. So
  the verdict is "missed" only when no route that you're allowed to take is in time at your pace, even
  with the shortest queues.
- The margin is exact: you can lose that many minutes, and not one more. So are the chart's closing
  time, finishing time and margin for each deadline.

**Your next report,** at any minute of the twelve hours, if your walking and the delay stay as they are:

- A report of the stop that you were sent to is taken, unless it's earlier than your last. It brings
  the verdict that was forecast for that minute.
- The minute at which to head for the desk is exact. Report the stop by then and your connection isn't
  missed, and any later and it is. The way that's shown leads from that queue to the desk that's named.
- If a stop takes no longer than your verdict allowed for, the verdict gets no worse. So a comfortable
  connection stays comfortable through any listed queues.
- A report is marked too late exactly when bag drop or the gate had closed.

**Your whole way,** which is all that you've reported and then the route ahead, after any mixture of
reports, undos, delays and changes of walking:

- It runs from your plane to your own next plane, or to a desk if that's missed. It has no gaps, and
  never goes backward through a checkpoint.
- Unless it ends at a desk, it has every stop that your answers call for, including those for a bag
  that's tagged only this far or is entering the country.
- Its stops are in a workable order. You have a boarding pass by security, exit passport control, bag
  drop and the gate, and no suitcase at any of them but bag drop. Your bag isn't left on the belt at
  customs or the gate, and goes on the re-check belt only if it's tagged through.
- No report takes you by stairs while you can't use them, or through bag drop or the gate after it has
  closed. That goes by your walking and the delay as they stood when you made it.
- Reports stay in order, and none is ever rewritten. An undo removes just the last one.

### Where the proofs stop

- They take the airport's tables as given: its distances, zones, floors and listed times, and the
  three walking speeds.
- They don't say that a counter serves everyone it should. If `admits` in `rules/routes.stet` refused
  too many people, a verdict could be too gloomy, and only the tests would notice.
- They end at the values that `rules/` returns, and suppose that memory doesn't run out. No claim
  covers what `state.stet` and the views pass in, or what they draw.

## What's checked as the page runs

- A saved journey is tested as it's read, to see that its reports are in order and make one allowed
  path. It doesn't record your walking or the delay at each report, so one that was edited by hand
  could have stairs or a late bag drop behind you.
- Each report is tested against where you are and how you walk, and refused if you couldn't have taken
  that way. The proofs about your whole way rest on that test, and show that the advised stop passes.
- Each time that advice is worked out, the search is checked to be the one for your current answers.

## What's only tested

- That no counter refuses too many. A plain model has its own copy of the rules and its own search.
  It's compared with the guide on both sides of each verdict's boundary for every set of answers, and
  after each event of generated journeys that have reports, undos, delays and changes of walking.
- That no route from your plane has a needless stop, for every set of answers.
- That by the time you're told to leave a queue for the desk, no other queue could save you, and that
  the way to a desk has no queue but the plane's door. Both are tried from every place in the airport.
- All that's drawn and worded: the directions, the figures and their colors, the sliders, the map and
  the chart. Page tests compare those with answers worked out by hand.
- The listed queue times and the gates' names, which tests read back in full. The distances are only
  tested where a page test's route happens to use them.
- Reading and showing a time of day, saving, the notice of a new route, double clicks, and using two
  tabs at once.

## The code

Under site/src, `airport/` has the building as tables, and `rules/` has the routes, the deadlines and
the verdict, with no vars or views. Start at `rules/promises.stet`, `rules/forecasts.stet` and
`rules/guide.stet`. `state.stet` holds the journey, `words/` has the wording, and `views/` and `map/`
draw it.

Saved journeys are tested against the airport, so after you change its tables or `admits`, `stet check`
asks you to confirm with `stet accept` that the old ones still pass. A new zone or gate also needs a
row in the tables of `rules/dead_ends.stet`.

It uses Stet's look, icons, dialog, extra/zoomable for the map and extra/data_table for the queue
times. It leaves out toasts, since the notice of a new route has to stay until her stops change; tabs,
since the map, the stops and the deadlines are meant to be read together; and extra/undo, since the
saved reports are a history already. The icon set has no staircase, so that one is drawn by hand.
