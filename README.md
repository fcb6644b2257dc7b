# Cast Working Days Chart

Turns a drama's shooting schedule into an SVG chart of each actor's working, traveling, waiting and
released days, with the costs at the side. Below that, it shows the swap of two shooting days that
would save the most, and redraws the rows that the swap changes.

    stet build
    tmp/main examples/salt-harbor.json -o tmp/chart.svg

Open the chart in a browser, and point at a bar or a shooting day for its details. With no file the
command reads standard input, and with no `-o` it prints the SVG. It exits with 1 for a mistake in
the schedule, 2 for a bad command line or an unreadable file, and 3 if the chart can't be written.

## The schedule

```json
{
  "title": "The Pier",
  "currency": "£",
  "cast": [
    {"name": "Ann Lee", "role": "Ruth", "unavailable": ["2027-03-08", "2027-03-15/2027-03-19"],
      "contract": {"work_rate": 900, "wait_rate": 450.50, "release_gap": 7,
        "travel": {"days": 1, "rate": 200}}}
  ],
  "scenes": [{"id": "1", "cast": ["Ann Lee"]}, {"id": "2", "cast": []}, {"id": "3", "cast": ["Ann Lee"]}],
  "days": [
    {"date": "2027-03-01", "scenes": ["1"], "locked": true},
    {"date": "2027-03-02", "scenes": ["2"]},
    {"date": "2027-03-03", "scenes": ["3"]}
  ]
}
```

Here, swapping shooting days 2 and 3 saves £450.50. `title`, `currency`, `role`, `unavailable` and
`locked` are optional. Days can come in any order, a date that isn't listed is a day off, and a scene
can be on several days.

| Contract term | Meaning | If it's left out |
|-|-|-|
| `work_rate` | Pay for a day with one of the actor's scenes | Required |
| `wait_rate` | Pay for a day held between two working days | Required |
| `release_gap` | The fewest calendar days between two working days for which the actor goes home unpaid | Never released |
| `travel` | Days each way and pay for each, at the start, at the end and around every release | No travel |
| `pays_days_off` | Whether waiting is paid on the company's days off too | `false` |

Unknown fields, names and scenes are refused, and so are fractions of a cent. Work or travel on an
unavailable date, and a scene that's on no day, are warnings on the chart and on standard error.
[NOTES.md](NOTES.md) has the choices made where the specification is silent.

## How sure you can be

**Proved,** for the schedule once it's been read:
- An actor has exactly one status on each day, and works on just the days whose cast they're in.
- A gap is a release exactly when it meets the contract's minimum and leaves a day at home after
  the travel. Otherwise the actor is held through it. Nobody is at home on a day that they need for
  getting to or from the set.
- A row's bars cover each day once. Each costs its days times the rate, and together they cost what
  the days do one by one. The working, travel and waiting costs add up to the row's total.
- A suggested swap moves no locked day or day off. It puts nobody to work on either date if they're
  unavailable then, and adds no work or travel on any other date when they're unavailable.

**Checked on every run:** the suggested saving is the difference between the bars before and after
the swap.

**Only tested:** that no allowed swap saves more, which is compared with a slow model; reading the
file, including each day's cast and leaving room for travel at both ends; handing each actor's
contract to the rules above; the warnings; and the SVG, whose bars and amounts are read back and
checked against the input, for up to 520 shooting days and 300 actors. That size takes about half a
second. The chart has a column for every date, so a mistyped year makes a very wide one.
