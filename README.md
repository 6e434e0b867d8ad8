# ferment

Brewers write a tank's temperature schedule on its tag, as one line:

    18C until SG<1.020; +1/12h to 21; hold stable 48h; drop 2

SG is specific gravity, the density of the beer compared with water's. It falls as sugar ferments,
say from 1.050 to 1.010. So this line says to hold the tank at 18C until SG is below 1.020, to raise
it a degree every 12 hours to 21C, to hold it until SG has been stable for 48 hours, and then to
cool it to 2C.

`ferment` is a command that explains such a line, and follows it through a log of SG readings. It
says when each step began and what temperature the tank should be at now. It also writes a new line
for the work that remains, ready for the next shift.

## Following a tank

Build the program in the project's top folder, and put it on your PATH:

    stet release -o out/ferment
    export PATH="$PWD/out:$PATH"

Then follow that line through the example log:

    $ tag='18C until SG<1.020; +1/12h to 21; hold stable 48h; drop 2'
    $ ferment follow "$tag" examples/tank.csv --at '2027-01-04 14:37'
    At 2027-01-04 14:37: step 2 of 4. The tank should be at 19C.
    It goes to 20C in 5h23m. The ramp ends in 17h23m.
    The last reading was SG 1.018, at 2027-01-03 20:00 (18h37m ago).
    Left out: 4 later readings.

    Step  State  Began             Plan
    1     done   2027-01-01 08:00  Hold 18C until SG is below 1.020.
    2     now    2027-01-03 20:00  Raise 18C to 21C, by 1C every 12h. This takes 36h.
    3     ahead  -                 Hold 21C for at least 48h, and until SG has been stable for 48h (within 0.001, no gap over 36h).
    4     ahead  -                 Drop to 2C.

    Remaining:
    from 2027-01-04 14:37; 19C +1/12h to 21 next in 5h23m; hold stable 48h; drop to 2

The next shift follows the remaining line, and goes on adding to the same log. That's a *handover*.

There are three commands:

    ferment explain LINE                    what each step means
    ferment follow LINE LOG [--at TIME]     when each step began, the temperature now, what remains
    ferment remaining LINE LOG [--at TIME]  only the line for the next shift

Put the line in quotes. LOG is a file, or `-` for standard input. The answer is for the present,
unless `--at` gives another time. Each command also takes `--scale C` or `--scale F`, to show its
temperatures in that scale.

The exit code is 1 if the line or the log can't be followed, 2 for a wrong command or a file that
can't be read, 3 if the answer was lost, and 101 for a crash or for help that couldn't be printed.

## The log

A log is a CSV file in UTF-8, with its oldest row first. [examples/tank.csv](examples/tank.csv)
begins like this:

    time,sg,temp,note
    2027-01-01 08:00,1.052,18.2,pitched
    2027-01-02 08:00,1.038,18.4,

The heading has to name the columns `time` and `sg`. Other columns are ignored, and a row's `sg` may
be blank. Times are in the computer's time zone, or the one that `TZ` names, unless they end in `Z`
or an offset like `+01:00`.

The schedule starts at the log's first row, unless the line has a `from`. It's refused if it starts
after the time that you ask about. Read the [warnings](#warnings) before you rely on an answer.

## The line

Steps are separated by `;`. A step is a temperature, a hold or a ramp, or a temperature and then a
hold or a ramp. The first step needs a temperature, and the last temperature stays at the end.
A later step can't begin with a `+` temperature: for four degrees above 64F, write `68F`, not `+4F`.

| Write | Meaning |
|-|-|
| `18C`, `64.5F` | Set the temperature. A line uses C or F throughout |
| `drop 2`, `drop to 2` | Lower it **to** 2 degrees. In F, a number below 28 needs `to` or `by` |
| `drop by 2` | Lower it by 2 degrees |
| `hold 3d`, `for 3d` | Wait. Times look like `90m`, `48h`, `1.5d` or `2d4h30m` |
| `until SG<1.020`, `until SG<=1.020` | Wait for such a reading |
| `until stable 48h` | Wait for a stable reading |
| `hold 3d and until SG<1.020` | Wait 3 days, and then for such a reading. Any `until` can go here |
| `hold stable 48h` | Short for `hold 48h and until stable 48h` |
| `+1/12h to 21`, `-2/1d to 4` | Move by that much after each interval, and end on reaching the target |
| `+1/12h to 21 next in 5h` | The same, with the first move after 5 hours |
| `from 2027-01-04 14:37;` | Before the first step: start then, and not at the log's first row |
| `smooth 6h;` | Before the first step: judge each reading by the median of the last 6 hours |

`m` is always minutes, so write a month in days. A length that's only a number and a capital `M`,
such as `1M`, is refused.

A reading is *stable* for 48h if the readings up to it go back at least 48 hours, with no more than
0.001 between the highest and the lowest, and no gap over 36 hours. So daily samples needn't be on
the dot, but a missed day starts the count again. To choose those two limits, write
`stable 48h within 0.002 gap 12h`, or either part alone.

## A floating sensor

A sensor's readings wobble, and a bubble now and then gives a wild one. So begin its tag with
`smooth`:

    smooth 6h; 18C until SG<1.020; +1/12h to 21; hold stable 48h; drop 2

A reading's *window* is itself and the readings above it that were taken at most 6 hours before it.
Its *smoothed SG* is their median, or the higher of the middle two, and `stable` judges that in
place of the reading. `SG<` or `SG<=` ends a step only at a reading whose smoothed SG and own SG
both meet it. With fewer than three readings in its window a reading has no smoothed SG, so it can't
end a step or count toward `stable`. `follow` shows both the last reading and its smoothed SG.
Smoothing delays a step by about half the window.

## The other scale

If the recipe is in one scale and the tank's controller in the other, add `--scale`:

    $ ferment explain '64F until SG<1.020; +1/12h to 70' --scale C
    1. Hold 17.8C until SG is below 1.020.
    2. Raise 17.8C to 21.1C, by 0.56C every 12h. This takes 72h.

A converted temperature is rounded to the nearest tenth, with a half going away from zero, and a
ramp's move to the nearest hundredth. If the tag is already in that scale, nothing is rounded. The
tag is still followed in its own numbers, and a refusal is always in those numbers too.

The remaining line is converted too, **unless that would change the schedule.** The next shift
follows its numbers, and rounded ones can make another ramp: `65F +1/12h to 66` takes 12 hours, but
`18.3C +0.56/12h to 18.9` takes 24. So if the converted line would ever be at another step, or call
for another temperature than `--scale` shows now, it's left in the tag's scale, with a note on
standard error. The next shift then follows it with `--scale` too. Expect that with most Fahrenheit
ramps, until their last move. It also happens if a number would be beyond 999.

## Warnings

### When you write a line
- **A `-` before a temperature means below zero.** To go two degrees colder, write `drop by 2`.
- **Wort that hasn't begun to ferment is stable.** So put an `until SG<` step first.
- **Leave `smooth` off a tank that's sampled by hand.** Daily samples never fill a 6h window, so a
  step that waits for them would never end.
- **A line with thousands of conditions takes seconds** on a year of readings, since each one may
  scan the log once.

### When you keep the log
- **Keep one log for each tank and each batch.** With `smooth` or `stable`, readings from before
  `from` still count.
- **Without `from`, the first row decides when the schedule began.** A wrong date there, or clearing
  out the oldest rows, moves the start.
- **Without `smooth`, one wrong low reading ends an `SG<` step,** until it's taken out of the log.
- **Write every gravity with a point and decimals.** A log is refused if a gravity has none, such as
  `1` or `1.`, since that's what a decimal comma leaves of `1,045`. So a spreadsheet must write
  1.000 with its decimals.
- **Don't write `"` as a ditto mark,** since CSV takes all that's between two of them for one cell.
  A quoted note may run over several lines, but the log is refused if a date and time stands alone
  in such a note, between commas or line breaks. That's how a hidden row is known. So one whose time
  is mistyped too, as in `2027-01-03 8:00`, passes for part of the note, and can end a hold early.
- **A logger may be halfway through a row.** So a log is refused if it has no line break at its end
  and its very last cell is a gravity with fewer than three decimals, such as `1.0` or `1.05`. Try
  again when the row is finished, or add a line break to make the reading count.
- **Some half-written rows aren't noticed.** `1.052` counts, even if the logger was writing
  `1.0524`. A shorter gravity counts once a line break follows it, and a filter such as `grep` adds
  one. A last time that's cut before its offset counts as a local time.
- **Don't write a range of times.** `08:00-09:00` is read as a time with an offset.
- **Write offsets if the repeated hour matters.** When the clocks go back, they show an hour twice.
  A time in it is taken for the first, unless that is before the row above, so it can be an hour
  early. `2027-10-31 02:30+01:00` leaves no doubt.

### When you follow a tank or hand it over
- **The tank's measured temperature is ignored.** A step doesn't wait for the tank to get there.
- **With `--scale`, set the controller to what `follow` says.** A ramp's moves are rounded, so don't
  add them up.
- **A reading that's dated after the time you ask about is left out.** `follow` says so, but
  `remaining` doesn't.
- **Use one time zone for every shift.** The remaining line's `from` usually has no offset, so on a
  computer in another zone a hold gains or loses the difference. Set `TZ` if the computers differ.
- **Enter all readings before handing over.** The program keeps no record between runs, and a
  reading from before the handover can't end a step of the remaining line. If one is entered late,
  put it in its place in the log, and hand over again from the older line.
- **If you change an old row, hand over again from the older line.** When a row is corrected, taken
  out or put between others, the tank can go back a step, and a line that's been handed over can
  disagree with the original. The proofs don't cover that.

## What's proved, and what's tested

The proofs start from a line and a log that have been read, and stop before the answer is put into
words. They're about runs that give an answer, and don't rule out a crash. Where they compare two
runs, they take it that no old row of the log has changed.

### Proved

These rules are proved for every schedule and every log.

Following a tank:
- The readings of a log that's accepted are in order of time, and none is before its first time.
- A schedule starts at its `from`, or else at the log's first time, and is followed unless that time
  is missing or still to come. Every reading up to the time asked about counts, and no later one.
- Steps begin in order. Neither time nor rows added to the end of the log undo a step, or change
  when it began.
- A step ends at the first minute when its time is served and a reading meets its condition, if it
  has one.
- A reading is called stable exactly when it fits the definition under [The line](#the-line).
- A hold calls for its own temperature, and a finished schedule for the one that its last step ended
  at. The tank is never sent below the schedule's lowest temperature, or above its highest.
- A ramp has made every move that's due and no other, and never passes its target. It ends with the
  move that reaches the target.

Smoothing:
- The smoothed SGs, and how conditions judge them, are exactly as defined under
  [A floating sensor](#a-floating-sensor). A row that's added to the end of the log never changes an
  earlier one.
- `SG<` or `SG<=` ends a step only at a reading that itself meets the condition. Its window has
  three or more readings, and more than half of them meet it too.

Handing over:
- From the handover on, the remaining schedule calls for the same temperatures as the original, and
  its later steps begin at the same minutes. This holds as long as new rows go at the end of the
  log, and none has a time before the handover.
- Unless the schedule had finished, the next shift has the same window and the same smoothed SGs.

The other scale:
- A converted temperature is rounded to the nearest tenth, so it's within 0.05 of its exact
  conversion, and a move is rounded to the nearest hundredth. In the tag's own scale, neither is
  rounded.

### Checked on every run

Each run that gives a remaining line checks it first:
- The line reads back as exactly the remaining schedule, in the same time zone. If it didn't, the
  program would crash and print no line.
- Before `--scale` converts the line, each rounded ramp is compared with the tag's, move by move. If
  one differs, the line stays in the tag's scale. It's proved that this check is enough: a converted
  schedule begins its steps at the same minutes, and calls for the original's temperatures,
  converted and rounded.

### Only tested

Tests check the rest, on written and generated cases:
- A line, a log or a local time is read as what it means. That includes finding the log's first
  time, keeping all of its readings, skipping its empty rows, and filling in 0.001 and 36 hours as
  the limits of stability.
- A mistake is refused, with its place. That includes a last reading that may be unfinished,
  for which generated logs are cut off at every byte. It also includes a later step's `+4F`, a
  length like `1M`, a gravity with no decimals, and a row that's hidden in a quoted cell.
- The commands pass on the right line, log and time, and what `explain` and `follow` say in words is
  right. That includes how long `follow` says that readings have been steady, and the smoothed SG
  that it shows.
- `--scale` converts every temperature that's printed and changes nothing else, such as the step or
  when it began. The remaining line is converted whenever it can be.
- A long log is followed quickly.

One test compares the path from tag and log to remaining line with a minute-by-minute model. It
hands the tank over every minute, with and without smoothing, in UTC and across four changes of the
clocks. A script runs a year of readings, one a minute, with periods of up to 300 days and windows
from a minute to 10,000 years. Each run takes under a second.

Another model checks `--scale` on generated ramps, with a handover at every minute. The script
also converts a line of 7,800 very long ramps, which takes under two seconds.

## Working on the code

`stet test --scripts` runs the tests, and `stet prove` checks the proofs. The modules are in src/,
and tank.stet, which joins a schedule to a log, is a good one to read first.

| Modules | What they do |
|-|-|
| main | It reads the command line, and is the only one that reaches outside the program. |
| units, times, schedule | They define the quantities, and what a line means. |
| parse, readings | They read a line and a log. |
| judging, smoothing, tally | They work out the SGs that conditions judge. |
| tank, progress, ramp, stability | They find the current step and its temperature. |
| handover, conversion | They work out what remains, and put it in the other scale. |
| explain, report, write | They put the answer into words, and write the remaining line. |
| forward, faithful, shifts, majority | They hold only proofs. |

A module's tests are beside it, and the larger sets are split by subject, as in main_refusals.tests
and tank_gaps.tests. test/run.sh runs the built program on large input. The spec functions and the
tests' models repeat the code's rules on purpose, so don't merge them with the code that they check.
