# Notes

## Open questions
None.

## Rules that must always hold
1. Each actor has exactly one status on each day, and works on just the days that have one of their scenes.
2. The totals match the bars to the cent.
3. Nobody is released unless the gap meets their contract's minimum, with or without `cheapest_gaps`.
4. Nobody is expected on set without their contract's days to travel there.
5. A suggested swap never moves a locked day.
6. A suggested swap never uses an unavailable actor.
7. Each swap of a plan saves what it says, and no allowed swap saves more at that step. A plan ends early only if none saves anything.
8. No chart has more than 1830 dates, and no schedule that fits in 1830 is refused for its length.
9. An actor or a location gets a far-off warning exactly when it has a far-off unavailable entry.
10. Once a swap is made, no scene on its two days is at a location that's unavailable that day, or is on either side of a broken order.
11. The office can stop after any swap of a plan: by then no locked day has moved, no order that held is broken, and no actor or location is newly needed on an unavailable date.
12. The swaps' savings add up, to the cent, to the difference between the given and revised schedules' totals.
13. On the same days, no actor costs more with `cheapest_gaps` than without it.
14. A refused run changes no file.
15. No swap breaks an order that held, whether it's written or passes through scenes that are on no day.

## Other rules
- A gap is the calendar days strictly between two working days. Days off count, and so do the days that a released actor would spend traveling.
- Without `cheapest_gaps`, release is automatic once the gap meets the minimum and leaves a day at home, even if the trip costs more than waiting would.
- Waiting is paid on the company's days off only if the contract says so.
- To use an unavailable actor is to have them work or travel on that date. They may wait through it.
- A clash in the given schedule is drawn and costed, with a warning. A suggested swap may leave one on work or a trip that it doesn't touch.
- Scene ids have to match exactly.
- An actor who is in several of a day's scenes is paid for that day once.
- `release_gap` and `travel.days` are refused if they're 0. For no travel, leave `travel` out.
- A scene id that's wider than its day is cut short, and a day with more than six scenes shows five and a count. Pointing at the day lists them in full.
- Wherever the chart lists scenes, the ids run from left to right, and each reads as it does under its date. In the SVG's text, an id with right-to-left letters or direction marks is between U+2066 and U+2069.
- The calendar begins and ends with room for the longest trip in any contract, even that of an actor who is in no scene.
- A calendar that's too long is refused at once, before names and scenes are matched. Travel days that would take it outside the years 0000 to 9999 have a refusal of their own.
- Warnings come in this order: actors' clashes, scenes that are on no day, actors' far-off entries, each scene's location and orders, and locations' far-off entries.
- Far-off warnings are in the order of the cast or locations list, and an actor or a location that no scene needs gets one too. They change no status, cost or swap.
- A far-off span of one day, such as `2026-03-02/2026-03-02`, is named as a date. An entry that's written twice is counted twice.
- A production is refused if all its rates, paid on every day of the calendar, would come to 2^63 cents or more.
- Of swaps that save the same, the one with the earliest first day is suggested, and then the earliest second day. One that saves nothing is never suggested.
- An `after` names scenes by their exact ids. Orders that form a circle aren't refused, since one date can satisfy them all.
- A scene's warnings for orders through scenes on no day follow those for its written orders, in the order of the scenes list. No pair is named twice.
- A scene that's on no day is still refused for an unknown location or order.
- A warning spells a location as the locations list does.
- A scene that's on both days of a swap counts as on its two days, so its broken order or shut location rules the swap out.
- A swap in a longer plan is listed with the scenes that its two dates have just before it's made.
- A date is tinted if its list of scenes ends up different, even if only in their order. One that gets its own scenes back isn't.
- Where there's no swap, the explanation mentions locations and order only if some scene has a `location` or names a scene in `after`.
- `--swaps` takes up to 2^63 − 1.
- The revised schedule is indented JSON with the given fields, in the given order, and numbers and each `after` as they were written.
- An `-o` is refused for naming a schedule only if nothing else is refused, and before any warning. That file may be in UTF-8, or in UTF-16 with its byte-order mark, and white space is Unicode's.
- The revised schedule is saved first, then the chart, and then the list is printed. The first that fails ends the run with exit 3.
- The list shows a control character or a direction mark in the currency as U+FFFD.
