# Reviews

## 2027-01-09, at 5a4d87d

One small bug, which is a refusal. No wrong cost, status or swap was found, and no panic.

### What was tried
- 6,000 random productions, three in four with `cheapest_gaps`, and with many ties, absences, locks,
  orders and locations. Each whole plan matched a model written for this review, passed
  test/audit.py, and left a revised file that reads back at the promised total.
- About 120 odd files: byte-order marks, other encodings, cut or doubled files, repeated and escaped
  keys, nulls, odd numbers and dates, the years 0000 and 9999, and markup or control characters in
  each text. Also 400 productions with the largest rates that are accepted.
- Links, pipes, the command piped into itself, full or closed outputs, and eight runs saving the
  same files at once.
- Large inputs: 1830 dates with 300 actors (9 s), 39,000 scenes (4 s), 3,000 actors, two million
  orders and long diaries (2 s or less each). The example's plan was looked at in Chromium.

### Bug: a Turkish name in capitals isn't matched
    {"cast": [{"name": "Ayşe Yılmaz", "contract": {"work_rate": 900, "wait_rate": 450}}],
     "scenes": [{"id": "1", "cast": ["AYŞE YILMAZ"]}],
     "days": [{"date": "2027-03-01", "scenes": ["1"]}]}

- **Right answer:** a chart for $900.00. NOTES.md says that names are matched without regard to
  case, and `YILMAZ` is `Yılmaz` in capitals.
- **What it did:** exit 1, with `scene 1 needs "AYŞE YILMAZ", who isn't in the cast`. It refuses
  `ipek` for `İpek` too. Typing the name as the cast list has it gets around this.

### For the owner to decide
These aren't counted as bugs, but each could hurt a user. Ann's rates are $900 for work and $450 for
waiting.

1. **A swap can hold an actor through a date when they're unavailable, with no warning.** Ann has
   `release_gap` 5 and a day's travel at $400. She works on 1 March (locked) and 10 March, and is at
   home on the 3rd, when she's unavailable. The 4th is a shooting day without her. The command swaps
   the 4th and the 10th to save $800, which holds her on the 3rd. `cheapest_gaps` does the same to
   an actor who is away for all of a four-day break. The rules allow both, but if she really leaves,
   the $800 trip is missing from the budget.
2. **A shooting day that's a year out passes in silence.** With Ann on 2027-03-01 and 2028-03-03, a
   shooting day on 2027-03-02, and `pays_days_off`, the total is $166,950 where $2,250 was meant, and
   a swap "saves" $165,150. So does an absence that's a year out, on a long shoot: if that begins on
   2026-08-03, `2026-03-02` gets no warning, and Ann's scene is moved to 2027-03-02.
3. **`cheapest_gaps` doesn't take the cheaper way below `release_gap`,** which is NOTES.md's open
   question. With a three-day gap, a minimum of 7 and a day's travel at $100, Ann is held for $1,350,
   where going home would cost $200. This agrees with SPEC.md.
4. **A whole plan for a long serial takes minutes, and prints nothing until it ends.** With 520 days,
   300 actors, eight scenes of four actors a day and `cheapest_gaps`, `--swaps 9999` took 3.5 minutes
   for its 401 swaps. One swap takes 0.6 s.
5. **Sending standard output to a file that an option names loses that output, with exit 0.**
   `--revised r.json > r.json` loses the chart, and `--list -o c.svg > c.svg` loses the list.
6. **Long scene ids can't be told apart on paper.** `104-12A` and `104-14B` are both drawn as `104-…`
   under their dates, and only pointing at the day shows them in full.

## 2027-01-09, a second review, at 56798af

The code is the same as at 5a4d87d. One small bug, in how the chart reads. No wrong cost, status or
swap was found, and no panic.

### What was tried
- 1,500 random productions. Without `cheapest_gaps`, each chart, list and warning is the same, byte
  for byte, as from the build before that ticket (8e4ebf1). Ten swaps for 520 days take about as long.
- The same productions, most with `cheapest_gaps`. Each plan stayed the same when the file's lists
  were shuffled, when the dates were moved across leap days and to 2000 and 2100, and when it was
  made one swap at a time through `--revised`.
- 15,000 of those files with a digit or two mistyped. Each was refused or gave well-formed SVG.
- Time zones, locales, odd file names and forms of the options, names in six scripts, and ways of
  writing a rate. Hebrew and Arabic text was looked at in Chromium.
- 520 days where orders, locations or diaries rule out most swaps, or with a scene on every day
  (under 2 s each), and 5,000 actors in crowd scenes (3 s).

### Bug: a Hebrew or Arabic letter in a scene id garbles the swap's scenes
    {"cast": [{"name": "Ann", "contract": {"work_rate": 900, "wait_rate": 450}}],
     "scenes": [{"id": "1", "cast": ["Ann"]}, {"id": "2", "cast": []},
       {"id": "7\u05d0", "cast": ["Ann"]}, {"id": "8", "cast": []}],
     "days": [{"date": "2027-03-01", "scenes": ["1"], "locked": true},
       {"date": "2027-03-02", "scenes": ["2"]},
       {"date": "2027-03-03", "scenes": ["7\u05d0", "8"]}]}

The third id is 7 and the letter alef, which is how Hebrew writes 7A.

- **Right answer:** the line "From Wed 3 Mar to Tue 2 Mar" names two scenes, 7-alef and 8, since
  those are the ones that move.
- **What it did:** exit 0, and Chromium draws that line as "scenes 78 ," and then the alef. So the
  office is told to move a scene 78, and neither real id can be read. Arabic's alef (`7\u0623`) does
  the same. The dates, the saving and the ids under each date are right, and so is the SVG's source
  text, so it shows only in the picture.

### For the owner to decide
These aren't counted as bugs, but each could hurt a user. Ann's rates are as above.

1. **A schedule that's piped in can be replaced by its chart.** `cat plan.json | tmp/main -o plan.json`
   exits with 0, and the schedule is gone. README.md says that an `-o` naming the schedule's own file
   is refused, but a pipe hides which file that is. `tmp/main new.json -o old.json` replaces another
   schedule in the same way.
2. **A rate with a point for the thousands is read as a thousandth of itself.** `1.200`, or `"1.200"`,
   as a German office writes 1,200, is paid as $1.20 with no warning. `"1,200"` is refused.
3. **A chain of orders doesn't hold through a scene that's on no day.** Scene 4 (Ann) is after 3, and
   3 is after 2. Scene 1 (Ann, locked), 2 and 4 are on 1, 2 and 3 March, and 3 has no day yet. The
   command puts 4 before 2 to save $450, which leaves no date on which 3 could go. README.md says
   that such an order binds nothing, and the only warning is that the costs leave 3 out.
4. **A swap can pull a two-day scene apart.** Scene 2 is on 2 and 3 March, and Ann works on 1 March
   (locked) and 22 March. The command swaps the 2nd and the 22nd to save $900, so scene 2 is shot on
   the 3rd and the 22nd, even if the 3rd is locked. Only locking both days is sure to prevent it.
5. **A day that's listed with no scenes is a shooting day.** Ann works on Saturday 6 March (locked)
   and Tuesday 9 March, and Monday is shot without her. Listing Sunday with `"scenes": []` adds $450
   of waiting, and the command then moves her scene to the Sunday to "save" $900.
