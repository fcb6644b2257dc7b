# Notes

## Open questions
None.

## Rules that must always hold
1. Each actor has exactly one status on each day, and works on just the days that have one of their scenes.
2. The totals match the bars to the cent.
3. Nobody is released unless the gap meets their contract's minimum, with or without `cheapest_gaps`.
4. Nobody is expected on set without their contract's days to travel there.
5. The office can stop after any swap of a plan. By then no locked day has moved, no actor or location is newly needed on an unavailable date, and no order that held is broken, whether it's written or passes through scenes on no day. No scene on that swap's two days uses an unavailable actor or location, or is on either side of a broken order.
6. Each swap of a plan saves what it says, and no allowed swap saves more at that step. A plan ends early only if none saves anything. The savings add up, to the cent, to the difference between the given and revised schedules' totals.
7. On the same days, no actor costs more with `cheapest_gaps` than without it.
8. No chart has more than 1830 dates, and no schedule that fits in 1830 is refused for its length.
9. An actor or a location gets a far-off warning exactly when it has a far-off unavailable entry.
10. A refused run changes no file.

## Other rules

### Reading a schedule
- Scene ids have to match exactly, in a day's `scenes` and in an `after`.
- Orders that form a circle aren't refused, since one date can satisfy them all.
- `release_gap` and `travel.days` are refused if they're 0.
- A calendar that's too long is refused before names and scenes are matched. Travel days that would take it outside the years 0000 to 9999 have a refusal of their own.
- A production is refused if all its rates, paid on every day of the calendar, would come to 2^63 cents or more.

### Costs and swaps
- An actor who is in several of a day's scenes is paid for that day once.
- A scene that's on both days of a swap counts as on its two days, so its broken order or shut location rules the swap out.
- `--swaps` takes up to 2^63 − 1.

### Warnings
- Warnings come in this order: actors' clashes, scenes that are on no day, actors' far-off entries, each scene's location and orders, and locations' far-off entries.
- A scene's warnings for orders through scenes on no day follow those for its written orders, in the order of the scenes list. No pair is named twice.
- Far-off warnings are in the order of the cast or locations list, and an actor or a location that no scene needs gets one too.
- A far-off span of one day, such as `2026-03-02/2026-03-02`, is named as a date. An entry that's written twice is counted twice.
- A warning spells a location as the locations list does.

### The chart and the list
- A scene id that's wider than its day is cut short, and a day with more than six scenes shows five and a count. Pointing at the day lists them in full.
- Wherever the chart lists scenes, the ids run from left to right, and each reads as it does under its date. In the SVG's text, an id with right-to-left letters or direction marks is between U+2066 and U+2069.
- A swap in a longer plan is listed with the scenes that its two dates have just before it's made.
- A date is tinted even if only the order of its scenes ends up different. One that gets its own scenes back isn't.
- Where there's no swap, the explanation mentions locations and order only if some scene has a `location` or names a scene in `after`.
- The list shows a control character or a direction mark in the currency as U+FFFD.

### Files
- The revised schedule is indented JSON with the given fields, in the given order, and numbers as they were written.
- An `-o` is refused for naming a file that begins like a schedule only if nothing else is refused, and before any warning. That file may be in UTF-8, or in UTF-16 with its byte-order mark, and white space is Unicode's.
- The revised schedule is saved first, then the chart, and then the list is printed. The first that fails ends the run with exit 3.
