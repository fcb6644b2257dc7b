# Cast Working Days Chart

Actors are often paid for the days between their scenes. This command shows a production office what
those days cost. It reads a shooting schedule and the cast's contracts, and draws an SVG chart of
each actor's working, traveling, waiting and released days, with the costs at the side. It also finds
the swap of two shooting days that would save the most, or a plan of several swaps.

## An example

In [examples/the-pier.json](examples/the-pier.json), Ann works on Monday and Wednesday, and is paid
to wait on Tuesday.

```json
{
  "title": "The Pier",
  "currency": "£",
  "cast": [
    {"name": "Ann Lee", "role": "Ruth", "unavailable": ["2027-03-08", "2027-03-15/2027-03-19"],
      "contract": {"work_rate": 900, "wait_rate": 450.50, "release_gap": 7,
        "travel": {"days": 1, "rate": 200}}}
  ],
  "scenes": [{"id": "1", "cast": ["Ann Lee"]}, {"id": "2", "cast": []}, {"id": "3", "cast": ["Ann Lee"]}],
  "days": [
    {"date": "2027-03-01", "scenes": ["1"], "locked": true},
    {"date": "2027-03-02", "scenes": ["2"]},
    {"date": "2027-03-03", "scenes": ["3"]}
  ]
}
```

Build the command with `stet build`, which writes tmp/main. Then save the chart and list the advice:

```console
$ tmp/main examples/the-pier.json -o tmp/pier.svg --list
Now: £2,650.50
1. Swap 2027-03-02 and 2027-03-03 to save £450.50
After: £2,200.00, saving £450.50
```

Ann costs £1,800 for work, £400 for travel and £450.50 for waiting. If Tuesday's and Wednesday's
scenes change places, she doesn't have to wait. Open tmp/pier.svg in a browser to see the chart, and
point at a bar or a shooting day for its details.

The next command plans up to ten swaps for a larger production, and saves the schedule that they
leave. The plan ends after three, because no other swap saves money.

```console
$ tmp/main examples/salt-harbor.json --swaps 10 --list --revised tmp/revised.json
Now: $108,830.75
1. Swap 2027-03-04 and 2027-03-10 to save $8,620.00
2. Swap 2027-03-03 and 2027-03-17 to save $3,563.25
3. Swap 2027-03-09 and 2027-03-17 to save $1,400.00
After: $95,247.50, saving $13,583.25
```

## Running the command

The command reads the file that you name, or standard input if you name none.

| Option | What it does |
|-|-|
| `-o FILE` | It saves the chart. Without this option or `--list`, the chart is printed. |
| `--swaps N` | It plans up to N swaps. Without this option, it plans one. |
| `--list` | It prints the plan as text. The chart is then made only if `-o` is given. |
| `--revised FILE` | It also saves the schedule with the plan made, even if the plan is empty. Only the days' scenes differ. |

The top of the chart and the warnings are always about the schedule that you gave. Below them are the
plan and the rows that it changes. After several swaps, that part also shows each date's scenes as
the whole plan leaves them. Dates whose scenes end up different are tinted.

The command exits with 1 for a mistake in the schedule, and with 2 for a bad command line, a file
that it can't read or an output that would overwrite a schedule or the other output. It exits with 3
if an output can't be written.

## Writing a schedule

A schedule needs `cast`, `scenes` and `days`, as in the example. The fields `title`, `currency`,
`role`, `unavailable` and `locked` are optional. Each unavailable entry is a date, or a first and a
last date with a slash between them.

Days can come in any order, and a scene can be on several of them. A date that isn't listed is a day
off. A listed day with no scenes is still a shooting day, so it's paid as one and a swap may give it
scenes.

### Contracts

| Term | Meaning | If it's left out |
|-|-|-|
| `work_rate` | This is the pay for a day with one of the actor's scenes. | The schedule is refused. |
| `wait_rate` | This is the pay for a day held between two working days. | The schedule is refused. |
| `release_gap` | This is the shortest gap in which the actor goes home unpaid. | The actor is never released. |
| `travel` | This gives the `days` each way and the `rate` for each. The actor travels at the start, at the end and around every release. | The actor doesn't travel. |
| `pays_days_off` | If this is `true`, waiting is paid on the company's days off too. | Those days are unpaid. |

### Gaps

A gap is the calendar days strictly between two of an actor's working days. Days off count, and so do
the days that a released actor would spend traveling. An actor goes home in every gap that meets their
`release_gap` and leaves a day at home after the travel, even if waiting would cost less. They're
held through any other gap.

With `"cheapest_gaps": true` at the schedule's top level, an actor who could go home is held instead
if that costs less. The field is `false` if it's left out.

- Holding costs the wait rate for each day of the gap, with days off paid only if the contract says so.
- Going home costs the travel days, home and back, or nothing with no `travel`. A tie goes home.
- Each gap is decided by itself, and afresh for each swap. Unavailable dates don't sway the choice,
  and only a trip that's made gets a warning or rules out a swap.
- Nobody goes home in a gap below their `release_gap`, or without one, even if that would be cheaper.
  The trips before the first working day and after the last are always made.

### Locations and orders

A schedule may list its locations, each with any dates when it's `unavailable`. A scene may name its
location, and the scenes that it has to come after:

    "locations": [{"name": "The pier", "unavailable": ["2027-03-02"]}],
    "scenes": [{"id": "4", "cast": [], "location": "The pier", "after": ["3", "7"]}, …]

An order is broken if the scene's first date is earlier than the named scene's last. The same date is
fine.

An order passes through any number of scenes that are on no day. If 4 is after 3, which has no day and
is after 2, then 4 comes after 2, just as if that were written. Such a chain stops at a scene that has
a day, and never binds a scene to itself.

### Names

The names of actors and locations are matched without regard to case, spaces at either end, or how an
accent was typed. I, i, İ and ı count as one letter, so `AYŞE YILMAZ` is Ayşe Yılmaz, and Sıla and Sila
in one list are refused as doubled. Other accents count, and names are shown as they're written.

### The calendar

The calendar is the dates that the chart draws. It has room at both ends for the longest trip in any
contract, even that of an actor who is in no scene. It may have 1830 dates at most, counting the first
and the last.

## Which swaps are suggested

A swap trades all the scenes of two shooting days. It's allowed exactly when all of these hold:

- It moves no locked day or day off.
- Nobody in the scenes that move is unavailable on their new date, or on a trip to it or from it.
- No other trip that it adds or changes falls on a date when that actor is unavailable.
- No scene that moves ends up at an unavailable location, or on either side of a broken order.

So a swap may leave an actor held through a date when they're unavailable, even one that they would
have spent at home. It may part the days of a scene, unless they're all locked. It may also leave
trouble that the schedule already had, on work or a trip that it doesn't touch.

Each swap of a plan is the allowed one that saves the most, in the schedule that the swaps before it
leave. Of those that save the same, it's the one with the earliest first day, and then the earliest
second day. The plan ends when no allowed swap saves money, which needn't be at the cheapest possible
schedule.

## Warnings and refusals

### Warnings

A schedule with any of these is still drawn and costed, with a warning on the chart and on standard
error:

- An actor has to work or travel on a date when they're unavailable.
- A scene is on no day, or at a location that's unavailable that day.
- An order is broken.
- An unavailable entry is far off, which often means that its year is mistyped.

An entry is far off if it ends more than 180 days before the calendar's first date, or begins more
than 180 days after its last. Each actor or location that has any gets one warning, which names the
first in its list and counts the rest. Neither this nor the calendar's limit catches every mistyped
year.

### Schedules that are refused

The command refuses a schedule, and says why, for any of these among other mistakes:

- It has an unknown field, actor, location or scene, or a value of the wrong kind, such as a
  `cheapest_gaps` that isn't `true` or `false`.
- An actor, a location or a scene is blank or listed twice, or a scene comes after itself.
- A rate has a fraction of a cent, or is written with more than two digits after its point. Even zeros
  count, since `1.200` may mean twelve hundred. A number with an exponent goes by its value.
- The calendar would have more than 1830 dates. That usually comes from a slip in a year or in the
  travel days, so the refusal gives its first and last dates.

### Files that aren't overwritten

The command refuses an `-o` or a `--revised` that names the schedule's own file or the other's. It
also refuses an `-o` that names any ordinary file whose first character, after any byte-order mark and
white space, is `{`, since that may be a schedule. A refused run changes no file.

Other files, unreadable ones, devices and pipes don't get that protection. Nor does the file that
`--revised` names, so it can replace another schedule, or the one that's piped in.

[NOTES.md](NOTES.md) has the finer rules.

## How long it takes

Two years of a daily serial, with 520 shooting days and 300 actors, are charted in about a second.
The same cast shooting on nearly all of 1830 dates takes about ten seconds. Each further swap of a
plan takes about as long again, and the plan isn't printed until it ends, so a whole plan for a long
serial can take minutes. Long chains of orders through scenes on no day add to that.

## How sure you can be

### What is proved

These are proved for every schedule, with or without `cheapest_gaps`.

**The schedule says what its file does.**
- Each actor gets the contract and the unavailable dates that are written under their name, and the
  schedule's `cheapest_gaps`. Each scene gets its orders and its location, and each location its
  unavailable dates.
- Each day's scenes and lock go on its date. Its cast is everyone in those scenes, once each.
- The orders that swaps are judged by are just the written ones, and those through scenes on no day.
- The calendar has room for anyone's trips around any shooting day, and is no longer than that needs.
  It never has more than 1830 dates, and one that fits isn't refused for its length.
- An actor or a location with a far-off unavailable entry gets a warning.

**The bars and costs follow the contracts, before and after the plan.**
- Each actor has exactly one status on each day, which follows their own contract. They work on just
  the days whose cast they're in.
- An actor is released or held in each gap exactly as [Gaps](#gaps) says.
- Nobody is at home on a day that they need for getting to or from the set.
- Each bar costs its days times the contract's rate. An actor's working, travel and waiting figures
  match their bars, and add up to what their contract owes. The whole cast's total is what all the
  contracts owe.
- On the same days, no actor costs more with `cheapest_gaps` than without it.

**The swaps are safe, and save what they say.**
- A swap is allowed exactly when it meets the [four conditions](#which-swaps-are-suggested) above.
- Each swap of a plan is allowed and saves what it says, and no allowed swap saves more at that step.
  A tie goes to the earliest.
- A plan has no more swaps than were asked for. It has fewer, or the chart says that no swap saves
  money, only if no allowed swap saves anything.
- The office can stop after any swap. By then no locked day has moved, no order that held is broken,
  whether it's written or through scenes on no day, and no unavailable date has new work or travel for
  that actor, or a new scene at that location.
- The savings add up, to the cent, to the total before the plan less the total after it.

**A refusal saves nothing.** That covers a refused schedule, and a refusal to overwrite a file.

The proofs don't say that every valid file is accepted, or that the command never stops on an
overflow. Every run also checks that each swap's saving is the difference between the bars before and
after it.

### What is only tested

- Reading the file is only tested. That covers decoding the JSON, matching a scene's names to the cast
  list, which spellings are one name, and what else is accepted or refused, including the largest
  rates and a rate's digits.
- So are the warnings other than those of far-off entries, and the words, order and showing of all
  warnings and refusals.
- So is writing the list, the revised file and the SVG. That includes which schedule and rows each part
  of the chart shows, the tinted dates, the change beside each total and the whole cast's other figures.
- So are the command line, the exit codes, which files an output may replace, saving files, and speed.

Scripts read back the chart, the list and the revised file of many generated productions, and compare
them with a separate, slow model in test/model.py. For the small ones, the model also tries every swap
at every step.

Where Chromium and Liberation Sans are installed, another script checks that Latin, Greek and Cyrillic
text fits its space, that the bars' colors differ and their captions stand out, and that lists of
scenes read in order when their ids run from the right. Widths are estimated, so text in another
script or font may not fit.

To check all of this yourself, run `stet prove --thorough` and then `stet test --thorough --scripts`.
