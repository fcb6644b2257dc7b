# Cast Working Days Chart

Turns a drama's shooting schedule into an SVG chart of each actor's working, traveling, waiting and
released days, with the costs at the side. Below that, it shows the swap of two shooting days that
would save the most, or a plan of several, and redraws the rows that change.

    stet build
    tmp/main examples/salt-harbor.json -o tmp/chart.svg
    tmp/main examples/salt-harbor.json --swaps 10 --list --revised tmp/revised.json

Open the chart in a browser, and point at a bar or a shooting day for its details. With no file the
command reads standard input, and with no `-o` it prints the SVG. It exits with 1 for a mistake in
the schedule, 2 for a bad command line or an unreadable file, and 3 if an output can't be written.

It refuses, with 2, an `-o` or a `--revised` that names the schedule's own file or the other's. It
also refuses an `-o` that names any ordinary file whose first character, after any byte-order mark and
white space, is `{`, since that may be a schedule. A refused run changes no file. Other files,
unreadable ones, devices and pipes don't get that protection. Nor does the file that `--revised`
names, so it can replace another schedule, or the one that's piped in.

| Option | What it does |
|-|-|
| `--swaps N` | Plans up to N swaps, or 1 if it's left out. Each is the best allowed swap of the schedule that those before it leave, and the plan ends when none saves money |
| `--list` | Prints the plan as text. The chart is then made only if `-o` is given |
| `--revised FILE` | Also saves the schedule with the plan made, even an empty plan. Only the days' scenes differ |

The top of the chart is always the given schedule, and so are the warnings. Below a plan of several
swaps are the changed rows and each date's scenes, as the whole plan leaves them. Dates whose scenes
end up different are tinted. A plan takes the best swap each time, so it needn't end at the cheapest
possible schedule.

## The schedule

```json
{
  "title": "The Pier",
  "currency": "£",
  "cast": [
    {"name": "Ann Lee", "role": "Ruth", "unavailable": ["2027-03-08", "2027-03-15/2027-03-19"],
      "contract": {"work_rate": 900, "wait_rate": 450.50, "release_gap": 7,
        "travel": {"days": 1, "rate": 200}}}
  ],
  "scenes": [{"id": "1", "cast": ["Ann Lee"]}, {"id": "2", "cast": []}, {"id": "3", "cast": ["Ann Lee"]}],
  "days": [
    {"date": "2027-03-01", "scenes": ["1"], "locked": true},
    {"date": "2027-03-02", "scenes": ["2"]},
    {"date": "2027-03-03", "scenes": ["3"]}
  ]
}
```

Here, swapping shooting days 2 and 3 saves £450.50. `title`, `currency`, `role`, `unavailable` and
`locked` are optional. Days can come in any order, a date that isn't listed is a day off, and a scene
can be on several days. A listed day with no scenes is still a shooting day, so it's paid as one and a
swap may give it scenes. A swap may also part a scene's days, unless they're all locked.

| Contract term | Meaning | If it's left out |
|-|-|-|
| `work_rate` | Pay for a day with one of the actor's scenes | Required |
| `wait_rate` | Pay for a day held between two working days | Required |
| `release_gap` | The fewest calendar days between two working days for which the actor goes home unpaid | Never released |
| `travel` | Days each way and pay for each, at the start, at the end and around every release | No travel |
| `pays_days_off` | Whether waiting is paid on the company's days off too | `false` |

A gap is the calendar days strictly between two working days. Days off count, and so do the days that
a released actor would spend traveling. An actor goes home in every gap that meets their
`release_gap` and leaves a day at home after the travel, even if waiting would cost less.

With `"cheapest_gaps": true` at the schedule's top level, they're held through such a gap
instead if that costs less:

- Holding costs the wait rate for each day of the gap, with days off paid only if the contract says so.
- Going home costs the travel days, home and back, or nothing with no `travel`. A tie goes home.
- Each gap is decided by itself, and afresh for each swap. Unavailable dates don't sway the choice,
  and only a trip that's made gets a warning or rules out a swap.
- Nobody goes home in a gap below their `release_gap`, or without one, even if that would be cheaper.
  The trips before the first working day and after the last are always made.

The field is `false` if it's left out, and any value but `true` or `false` is refused.

A schedule may also list its locations, and a scene may name one, and the scenes that it comes after:

    "locations": [{"name": "The pier", "unavailable": ["2027-03-02"]}],
    "scenes": [{"id": "4", "cast": [], "location": "The pier", "after": ["3", "7"]}, …]

A location's `unavailable` is optional. An order is broken if the scene's first date is earlier than
the named scene's last. The same date is fine. An order passes through any number of scenes that are
on no day: if 4 is after 3, which has no day and is after 2, then 4 comes after 2, just as if that
were written. Such a chain stops at a scene that has a day, and never binds a scene to itself. Once a
swap is made, no scene on its two days is at an unavailable location or on either side of a broken
order. Other trouble that was there may stay.

The names of actors and locations are matched without regard to case, spaces at either end, or how an
accent was typed. I, i, İ and ı count as one letter, so `AYŞE YILMAZ` is Ayşe Yılmaz, and Sıla and Sila
in one list are refused as doubled. Other accents count, and names are shown as they're written.

Unknown fields, names, locations and scenes are refused, and so are a blank or doubled location, a
scene that comes after itself, and fractions of a cent. So is a rate that's written with more than two
digits after its point, even zeros, since `1.200` may mean twelve hundred. A number with an exponent
goes by its value. Work or travel on an unavailable date, a scene that's on no day or at an
unavailable location, and a broken order are warnings on the chart and on standard error.

The calendar is the dates that the chart draws, with room at both ends for the longest trip in any
contract, even that of an actor who is in no scene. It may
have 1830 dates at most, counting the first and the last. A longer one usually comes from a slip in a
year or in the travel days, so it's refused, with its first and last dates.

An unavailable entry is far off if it ends more than 180 days before the calendar's first date, or
begins more than 180 days after its last. Each actor or location that has any gets one warning, which
names the first in its list and counts the rest. These two limits won't catch every mistyped year.

[NOTES.md](NOTES.md) has the choices made where the specification is silent.

## How sure you can be

**Proved,** with or without `cheapest_gaps`.

The schedule:
- Each actor gets the contract and the unavailable dates that are written under their name, and the
  schedule's `cheapest_gaps`. Each scene gets its orders and its location, and each location its
  unavailable dates.
- Each day's scenes and lock go on its date. Its cast is everyone in those scenes, once each.
- The orders that swaps are judged by are just the written ones, and those through scenes on no day.
- The calendar has room for anyone's trips around any shooting day, and is no longer than that needs.
  It never has more than 1830 dates, and one that fits isn't refused for its length.
- An actor or a location with a far-off unavailable entry gets a warning.

The bars and costs, before and after the plan:
- Each actor has exactly one status on each day, which follows their own contract. They work on just
  the days whose cast they're in.
- An actor is released exactly when the gap meets their `release_gap` and leaves a day at home after
  the travel. With `cheapest_gaps`, going home must also cost no more than holding. In any other gap
  they're held.
- Nobody is at home on a day that they need for getting to or from the set.
- Each bar costs its days times the contract's rate. An actor's working, travel and waiting figures
  match their bars, and add up to what their contract owes. The whole cast's total is what all the
  contracts owe.
- On the same days, no actor costs more with `cheapest_gaps` than without it.

The swaps:
- A swap is allowed exactly when all of these hold:
  - It moves no locked day or day off.
  - Nobody in the scenes that move is unavailable on their new date, or on a trip to it or from it.
  - No other trip that it adds or changes falls on a date when that actor is unavailable.
  - No scene that moves ends up at an unavailable location, or on either side of a broken order.
- Each swap of a plan is allowed and saves what it says, and no allowed swap saves more at that step.
  A tie goes to the earliest.
- A plan has no more swaps than were asked for. It has fewer, or the chart says that no swap saves
  money, only if no allowed swap saves anything.
- The office can stop after any swap. By then no locked day has moved, no order that held is broken,
  whether it's written or through scenes on no day, and no unavailable date has new work or travel for
  that actor, or a new scene at that location.
- The savings add up, to the cent, to the total before the plan less the total after it.

The files:
- A run that refuses its schedule, or a file that an output would overwrite, saves nothing.

A swap may still leave an actor held through a date when they're unavailable, even one that they
would have spent at home. It may also leave trouble that the given schedule already had.

Otherwise the proofs cover working out the answers, and not reading the file or showing them. Nor do they say
that every valid file is accepted, or that the command never stops on an overflow.

**Also checked on every run:** each swap's saving is the difference between the bars before and
after it.

**Only tested:**
- Reading: decoding the JSON, matching a scene's names to the cast list, which spellings are one name,
  and what else is accepted or refused, including the largest rates and a rate's digits.
- Warnings: those of work or travel on an unavailable date, an unavailable location, a broken order
  and a scene that's on no day. Also the words, order and showing of all warnings and refusals.
- Output: the list, the revised file and the SVG. That includes which schedule and rows each part of
  the chart shows, the tinted dates, the change beside each total and the whole cast's other figures.
- The command line, the exit codes, which files an output may replace, saving files, and speed.

A script reads back the picture, the list and the revised file, and compares them with a separate,
slow model (test/model.py). It does that for 1,300 generated productions of up to 45 shooting days
and 15 actors, where the model also tries every swap at every step. Of those, 575 are made with orders
and locations, and 300 with `cheapest_gaps`. It audits one of 520 days and 300 actors too, which the
command charts in under a second, and checks the chart of one with all 1830 dates. Another script does
the same for the plans of 600 small productions whose orders pass through scenes on no day.

With hundreds of actors on every day, 520 days take a few seconds. Shooting on nearly all of 1830
dates, with 300 actors, takes about ten. Each further swap of a plan takes about as long again, so a
whole plan for 120 days and 80 actors takes a second, and one for 260 days and 150 actors about 15.
Chains of orders take time for each pair of scenes that they bind. Putting half of 4,000 scenes after
the other half, through one on no day, adds less than a second.

Where Chromium and Liberation Sans are installed, another script checks that Latin, Greek and
Cyrillic text fits its space, and that the bars' colors differ and their captions stand out. Widths
are estimated, so text in another script or font may not fit. It also checks, as they're drawn, that
lists of scenes read in order when their ids are in Hebrew, Arabic or another right-to-left script.
