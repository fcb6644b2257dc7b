# Cast Working Days Chart

Turns a drama's shooting schedule into an SVG chart of each actor's working, traveling, waiting and
released days, with the costs at the side. Below that, it shows the swap of two shooting days that
would save the most, or a plan of several, and redraws the rows that change.

    stet build
    tmp/main examples/salt-harbor.json -o tmp/chart.svg
    tmp/main examples/salt-harbor.json --swaps 10 --list --revised tmp/revised.json

Open the chart in a browser, and point at a bar or a shooting day for its details. With no file the
command reads standard input, and with no `-o` it prints the SVG. It exits with 1 for a mistake in
the schedule, 2 for a bad command line or an unreadable file, and 3 if an output can't be written.
It refuses, with 2, an `-o` or a `--revised` that names the schedule's own file or the other's.

| Option | What it does |
|-|-|
| `--swaps N` | Plans up to N swaps, or 1 if it's left out. Each is the best allowed swap of the schedule that those before it leave, and the plan ends when none saves money |
| `--list` | Prints the plan as text. The chart is then made only if `-o` is given |
| `--revised FILE` | Also saves the schedule with the plan made, even an empty plan. Only the days' scenes differ |

The top of the chart is always the given schedule, and so are the warnings. Below a plan of several
swaps are the changed rows and each date's scenes, as the whole plan leaves them. Dates whose scenes
end up different are tinted. A plan takes the best swap each time, so it needn't end at the cheapest
possible schedule.

## The schedule

```json
{
  "title": "The Pier",
  "currency": "£",
  "cast": [
    {"name": "Ann Lee", "role": "Ruth", "unavailable": ["2027-03-08", "2027-03-15/2027-03-19"],
      "contract": {"work_rate": 900, "wait_rate": 450.50, "release_gap": 7,
        "travel": {"days": 1, "rate": 200}}}
  ],
  "scenes": [{"id": "1", "cast": ["Ann Lee"]}, {"id": "2", "cast": []}, {"id": "3", "cast": ["Ann Lee"]}],
  "days": [
    {"date": "2027-03-01", "scenes": ["1"], "locked": true},
    {"date": "2027-03-02", "scenes": ["2"]},
    {"date": "2027-03-03", "scenes": ["3"]}
  ]
}
```

Here, swapping shooting days 2 and 3 saves £450.50. `title`, `currency`, `role`, `unavailable` and
`locked` are optional. Days can come in any order, a date that isn't listed is a day off, and a scene
can be on several days.

| Contract term | Meaning | If it's left out |
|-|-|-|
| `work_rate` | Pay for a day with one of the actor's scenes | Required |
| `wait_rate` | Pay for a day held between two working days | Required |
| `release_gap` | The fewest calendar days between two working days for which the actor goes home unpaid | Never released |
| `travel` | Days each way and pay for each, at the start, at the end and around every release | No travel |
| `pays_days_off` | Whether waiting is paid on the company's days off too | `false` |

An actor goes home in every gap that meets their `release_gap` and leaves a day at home after the
travel. With `"cheapest_gaps": true` at the schedule's top level, they're held through such a gap
instead if that costs less:

- Holding costs the wait rate for each day of the gap, with days off paid only if the contract says so.
- Going home costs the travel days, home and back, or nothing with no `travel`. A tie goes home.
- Each gap is decided by itself, and afresh for each swap. Unavailable dates don't sway the choice,
  and only a trip that's made gets a warning or rules out a swap.
- Nobody goes home in a gap below their `release_gap`, or without one, even if that would be cheaper.
  The trips before the first working day and after the last are always made.

The field is `false` if it's left out, and any value but `true` or `false` is refused.

A schedule may also list its locations, and a scene may name one, and the scenes that it comes after:

    "locations": [{"name": "The pier", "unavailable": ["2027-03-02"]}],
    "scenes": [{"id": "4", "cast": [], "location": "The pier", "after": ["3", "7"]}, …]

Locations' names are matched as actors' are, and `unavailable` is optional. An order is broken if the
scene's first date is earlier than the named scene's last. The same date is fine, and an order with
a scene that's on no day binds nothing. Once a swap is made, no scene on its two days is at an
unavailable location or on either side of a broken order. Other trouble that was there may stay.

Unknown fields, names, locations and scenes are refused, and so are a blank or doubled location, a
scene that comes after itself, and fractions of a cent. Work or travel on an unavailable date, a
scene that's on no day or at an unavailable location, and a broken order are warnings on the chart
and on standard error.

The calendar is the dates that the chart draws, with room for the longest trip at both ends. It may
have 1830 dates at most, counting the first and the last. A longer one usually comes from a slip in a
year or in the travel days, so it's refused, with its first and last dates.

An unavailable entry is far off if it ends more than 180 days before the calendar's first date, or
begins more than 180 days after its last. Each actor or location that has any gets one warning, which
names the first in its list and counts the rest. These two limits won't catch every mistyped year.

[NOTES.md](NOTES.md) has the choices made where the specification is silent.

## How sure you can be

**Proved,** for any number of actors and days, with or without `cheapest_gaps`:
- Once the JSON is decoded, each actor gets the contract and the unavailable dates that are written
  under their name, and each day's scenes and lock go on its date. A day's cast is everyone in its
  scenes, once each. The calendar has room for any actor's trips around any shooting day. Each
  scene gets the orders and the location that it names, and each location its unavailable dates.
  The schedule's `cheapest_gaps` applies to every actor.
- No schedule that's handed to the drawing code has more than 1830 dates. The calendar is no longer
  than the shoot and the trips need, and the check of its length passes every one that fits.
- Every row that's handed to the drawing code, before or after the plan, follows that actor's own
  contract. It has exactly one status on each day, and work on just the days whose cast they're in.
- A gap is a release exactly when it meets that contract's minimum and leaves a day at home after
  the travel, and, with `cheapest_gaps`, holding wouldn't cost less. Otherwise the actor is held
  through it. Nobody is at home on a day that they need for getting to or from the set.
- On the same days, no actor costs more with `cheapest_gaps` than without it.
- Each bar costs its days times the contract's rate. A row's working, travel and waiting figures
  count those days and add up to its total, which is what the contract owes day by day. The whole
  cast's total, before or after the plan, is what all the contracts owe.
- A suggested swap moves no locked day or day off. Nobody in the scenes that move is unavailable on
  their new date, or during the trip to it or home from it. Nor does any other trip that the swap
  adds or changes fall on an unavailable date. No scene that moves ends up at an unavailable
  location, or on either side of a broken order. A swap is ruled out only for one of those reasons.
- Each swap of a plan saves what it says, and no allowed swap saves more at that step. Of equal ones
  it's the earliest. A plan has no more swaps than were asked for, and fewer only if no allowed swap
  saves anything. The chart says that no swap saves money only if no allowed swap does.
- The office can stop after any swap of a plan. By then no locked day has moved, no order that held
  is broken, and no actor or location is newly needed on an unavailable date.
- The swaps' savings add up, to the cent, to the given schedule's total less that of the schedule
  that the plan leaves. That the revised file holds that schedule is only tested.
- A far-off warning is made for an actor or a location exactly when one of its unavailable entries is
  far off, and it's in the list of warnings. Its words, its place in the list and showing it are only
  tested.

The proofs start after the JSON is decoded and a scene's names are matched to the cast list, and
stop where rows and amounts become SVG, text or JSON. They're about runs that finish, so they don't say that a
valid file is accepted, or that the command never stops on an overflow.

**Also checked on every run:** each swap's saving is the difference between the bars before and
after it.

**Only tested:** decoding the file, matching names, and what else is accepted or refused, including
the largest rates; the words of a refusal; the other warnings; the command line; saving files; speed;
the list; the revised file; and the SVG itself, including which rows it shows, which dates it tints
and the whole cast's other figures. A script reads the picture back and compares its bars, figures,
dates, locks, absences, warnings and swaps with a separate, slow model (test/model.py), and likewise
the list and the revised file. It does that for 1,300 generated productions of up to 45 shooting days
and 15 actors, where the model also tries every swap at every step. Of those, 575 are made with orders
and locations, and 300 with `cheapest_gaps`. It audits one of 520 days and 300 actors too, which the
command charts in under a second, and checks the chart of one with all 1830 dates.

With hundreds of actors on every day, 520 days take a few seconds. Shooting on nearly all of 1830
dates, with 300 actors, takes about ten. Each further swap of a plan takes about as long again, so a
whole plan for 120 days and 80 actors takes a second, and one for 260 days and 150 actors about 15.

Where Chromium and Liberation Sans are installed, another script checks that Latin, Greek and
Cyrillic text fits its space, and that the bars' colors differ and their captions stand out. Widths
are estimated, so text in another script or font may not fit.
