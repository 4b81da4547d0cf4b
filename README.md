# Will I Make My Connection

A transfer guide to Halcyon International, a made-up airport. You land with seventy minutes between
flights. The page works out which queues you must join, draws your way through them, and revises its
advice as you report each one passed.

1. Say where you came from and are going, where your bags are tagged to, whether you have a boarding
   pass and how easily you walk. The route and the verdict follow each answer.
2. Press **Guide me through**. Each stop has directions, your margin, and the minute at which to
   give up and head for a transfer desk.
3. Report the time at each stop, by typing it or with the slider. You can undo a report, add a delay
   or change how you walk. A reload keeps your place.

To see it change its mind, fly from San Telmo to Kirkholm and accept the usual time at each stop.

It's written in Stet, and runs in the browser with no server. Stet's pages are experimental, and this
one has been tried only in Chromium.

    stet run --watch                # serves the page, and needs Node 22.15 or later
    stet prove --thorough
    stet test --thorough --scripts

## Where the brief was open

- **The seventy minutes** run from landing to departure, so the gate closes after 55. A slider sets
  any layover from 20 to 180.
- **The page has no clock of its own.** Its advice is as of your last report.
- **Bags from abroad onto a domestic flight** are collected for customs, even if tagged through.

## The rules

- A route never goes backward through a one-way checkpoint, or uses stairs for someone who can't.
- Bag drop closes 35 minutes before departure, and the gate 15. You have to have been served by then,
  and the closing minute itself is in time. A delay moves both, and doesn't alter past reports.
- Each queue, lift and shuttle has a shortest, a usual and a longest listed time. Each corridor is
  rounded up to a whole minute at your pace.
- A connection is **comfortable** only if it works with the longest queues. It's **tight** if it
  works with the usual ones, **unlikely** if it needs shorter ones, and otherwise **missed**.
- You get the route with the most margin under the longest queues that you can afford. So a
  comfortable route may be slower on a usual day, because it's safer on a bad one.
- A report can't be earlier than the one before it, or twelve hours or more after landing.

## What's proved

These hold for any advice that the guide gives, whatever the answers, the place and the time left.

- The route starts where you are and has no gaps. It never goes backward through a checkpoint. If you
  can't use stairs it has none, and changes floor only by lift. That goes for a route to a desk too.
- A route to your flight has passport control if it crosses the border, security if you're unscreened,
  a stop for a boarding pass if you lack one, and reclaim and bag drop if your bag is on the belt.
- A comfortable route meets both deadlines with any mixture of times up to the longest listed. A tight
  one meets them with the usual times, and an unlikely one with the shortest.
- No route would earn a better verdict. So the verdict is "missed" only when no route that you're
  allowed to take is in time at your pace, even with the shortest queues.
- A margin is negative exactly when a deadline is missed.
- A report is marked too late exactly when bag drop or the gate had closed, and reports stay in order.

## What's only tested

- That there's always advice, and that no route has a needless stop. Both are tried for every
  combination of answers, and the first from every place in the airport.
- What feeds the proved rules: which bags must be collected, whom each counter will serve, how long
  stairs, lifts and the shuttle take, and working out where you are from your reports.
- Dividing a route into stops.
- The minute at which to head for the desk, and the verdicts that the sliders forecast. Generated
  journeys check that each forecast is the verdict that the report then brings.
- All that's drawn and worded: the directions, the size of each margin, the times, the map and the
  chart. Page tests compare those with answers worked out by hand.
- Reading a typed time, saving, and using two tabs at once.

## The code

Under site/src, `airport/` has the building as tables, and `rules/` has the routes, the deadlines and
the verdict, with no vars or views. Start at `rules/promises.stet` and `rules/guide.stet`.
`state.stet` holds the journey, `words/` has the wording, and `views/` and `map/` draw it.

It uses Stet's look, icons, dialog, extra/zoomable for the map and extra/data_table for the queue
times. It leaves out toasts, since the notice of a new route has to stay until the next report; tabs,
since the map, the stops and the deadlines are meant to be read together; and extra/undo, since the
saved reports are a history already. The icon set has no staircase, so that one is drawn by hand.
