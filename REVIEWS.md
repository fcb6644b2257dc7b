# Reviews

## 2027-01-09, at 5a4d87d

One small bug, which is a refusal. No wrong cost, status or swap was found, and no panic.

### What was tried
- 6,000 random productions, three in four with `cheapest_gaps`, and with many ties, absences, locks,
  orders and locations. Each whole plan matched a model written for this review, passed
  test/audit.py, and left a revised file that reads back at the promised total.
- About 120 odd files: byte-order marks, other encodings, cut or doubled files, repeated and escaped
  keys, nulls, odd numbers and dates, the years 0000 and 9999, and markup or control characters in
  each text. Also 400 productions with the largest rates that are accepted.
- Links, pipes, the command piped into itself, full or closed outputs, and eight runs saving the
  same files at once.
- Large inputs: 1830 dates with 300 actors (9 s), 39,000 scenes (4 s), 3,000 actors, two million
  orders and long diaries (2 s or less each). The example's plan was looked at in Chromium.

### Bug: a Turkish name in capitals isn't matched
    {"cast": [{"name": "Ayşe Yılmaz", "contract": {"work_rate": 900, "wait_rate": 450}}],
     "scenes": [{"id": "1", "cast": ["AYŞE YILMAZ"]}],
     "days": [{"date": "2027-03-01", "scenes": ["1"]}]}

- **Right answer:** a chart for $900.00. NOTES.md says that names are matched without regard to
  case, and `YILMAZ` is `Yılmaz` in capitals.
- **What it did:** exit 1, with `scene 1 needs "AYŞE YILMAZ", who isn't in the cast`. It refuses
  `ipek` for `İpek` too. Typing the name as the cast list has it gets around this.

### For the owner to decide
These aren't counted as bugs, but each could hurt a user. Ann's rates are $900 for work and $450 for
waiting.

1. **A swap can hold an actor through a date when they're unavailable, with no warning.** Ann has
   `release_gap` 5 and a day's travel at $400. She works on 1 March (locked) and 10 March, and is at
   home on the 3rd, when she's unavailable. The 4th is a shooting day without her. The command swaps
   the 4th and the 10th to save $800, which holds her on the 3rd. `cheapest_gaps` does the same to
   an actor who is away for all of a four-day break. The rules allow both, but if she really leaves,
   the $800 trip is missing from the budget.
2. **A shooting day that's a year out passes in silence.** With Ann on 2027-03-01 and 2028-03-03, a
   shooting day on 2027-03-02, and `pays_days_off`, the total is $166,950 where $2,250 was meant, and
   a swap "saves" $165,150. So does an absence that's a year out, on a long shoot: if that begins on
   2026-08-03, `2026-03-02` gets no warning, and Ann's scene is moved to 2027-03-02.
3. **`cheapest_gaps` doesn't take the cheaper way below `release_gap`,** which is NOTES.md's open
   question. With a three-day gap, a minimum of 7 and a day's travel at $100, Ann is held for $1,350,
   where going home would cost $200. This agrees with SPEC.md.
4. **A whole plan for a long serial takes minutes, and prints nothing until it ends.** With 520 days,
   300 actors, eight scenes of four actors a day and `cheapest_gaps`, `--swaps 9999` took 3.5 minutes
   for its 401 swaps. One swap takes 0.6 s.
5. **Sending standard output to a file that an option names loses that output, with exit 0.**
   `--revised r.json > r.json` loses the chart, and `--list -o c.svg > c.svg` loses the list.
6. **Long scene ids can't be told apart on paper.** `104-12A` and `104-14B` are both drawn as `104-…`
   under their dates, and only pointing at the day shows them in full.
