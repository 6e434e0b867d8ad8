# ferment

Decodes the one-line temperature schedule on a tank's tag, follows it through a log of gravity (SG)
readings, and writes a new line for the work that remains.

Build it with `stet release -o out/ferment`, and put out/ on your PATH.

    ferment explain LINE                    what each step means
    ferment follow LINE LOG [--at TIME]     when each step began, the temperature now, what remains
    ferment remaining LINE LOG [--at TIME]  only the line for the next shift

Put the line in quotes. LOG is a file, or `-` for standard input. The answer is for the present,
unless `--at` gives another time. Each command also takes `--scale C` or `--scale F`, to show its
temperatures in that scale.

    $ tag='18C until SG<1.020; +1/12h to 21; hold stable 48h; drop 2'
    $ ferment follow "$tag" examples/tank.csv --at '2027-01-04 14:37'
    At 2027-01-04 14:37: step 2 of 4. The tank should be at 19C.
    It goes to 20C in 5h23m. The ramp ends in 17h23m.
    The last reading was SG 1.018, at 2027-01-03 20:00 (18h37m ago).
    Left out: 4 later readings.

    Step  State  Began             Plan
    1     done   2027-01-01 08:00  Hold 18C until SG is below 1.020.
    2     now    2027-01-03 20:00  Raise 18C to 21C, by 1C every 12h. This takes 36h.
    3     ahead  -                 Hold 21C for at least 48h, and until SG has been stable for 48h (within 0.001, no gap over 36h).
    4     ahead  -                 Drop to 2C.

    Remaining:
    from 2027-01-04 14:37; 19C +1/12h to 21 next in 5h23m; hold stable 48h; drop to 2

The next shift follows that line, and goes on adding to the same log.

## The line

Steps are separated by `;`. A step is a temperature, a hold or a ramp, or a temperature and then a
hold or a ramp. The first step needs a temperature, and the last temperature stays at the end.
A later step can't begin with a `+` temperature: for four degrees above 64F, write `68F`, not `+4F`.

| Write | For |
|-|-|
| `18C`, `64.5F` | Set the temperature. A line uses C or F throughout |
| `drop 2`, `drop to 2` | Lower it **to** 2 degrees. In F, a number below 28 needs `to` or `by` |
| `drop by 2` | Lower it by 2 degrees |
| `hold 3d`, `for 3d` | Wait. Times look like `90m`, `48h`, `1.5d` or `2d4h30m` |
| `until SG<1.020`, `until SG<=1.020` | Wait for such a reading |
| `until stable 48h` | Wait for a stable reading |
| `hold 3d and until SG<1.020` | Wait 3 days, and then for such a reading. Any `until` can go here |
| `hold stable 48h` | Short for `hold 48h and until stable 48h` |
| `+1/12h to 21`, `-2/1d to 4` | Move by that much after each interval, and end on reaching the target |
| `+1/12h to 21 next in 5h` | The same, with the first move after 5 hours |
| `from 2027-01-04 14:37;` | Before the first step: start then, and not at the log's first row |
| `smooth 6h;` | Before the first step: judge each reading by the median of the last 6 hours |

`m` is always minutes, so write a month in days. A length that's only a number and a capital `M`,
such as `1M`, is refused.

A reading is *stable* for 48h if the readings up to it go back at least 48 hours, with no more than
0.001 between the highest and the lowest, and no gap over 36 hours. So daily samples needn't be on
the dot, but a missed day starts the count again. To choose those two limits, write
`stable 48h within 0.002 gap 12h`, or either part alone.

## The other scale

If the recipe is in one scale and the tank's controller in the other, add `--scale`:

    $ ferment explain '64F until SG<1.020; +1/12h to 70' --scale C
    1. Hold 17.8C until SG is below 1.020.
    2. Raise 17.8C to 21.1C, by 0.56C every 12h. This takes 72h.

A converted temperature is rounded to the nearest tenth, with a half going away from zero, and a
ramp's move to the nearest hundredth. The tag is still followed in its own numbers, so set the
controller to what `follow` says, and don't add up the moves. If the tag is already in that scale,
nothing is rounded. A refusal is always in the tag's own numbers.

The remaining line is converted too, **unless that would change the schedule.** The next shift
follows its numbers, and rounded ones can make another ramp: `65F +1/12h to 66` takes 12 hours, but
`18.3C +0.56/12h to 18.9` takes 24. So if the converted line would ever be at another step, or call
for another temperature than `--scale` shows now, it's left in the tag's scale, with a note on
standard error. The next shift then follows it with `--scale` too. Expect that with most Fahrenheit
ramps, until their last move. It also happens if a number would be beyond 999.

## A floating sensor

A sensor's readings wobble, and a bubble now and then gives a wild one. So begin its tag with
`smooth`:

    smooth 6h; 18C until SG<1.020; +1/12h to 21; hold stable 48h; drop 2

A reading's *window* is itself and the readings above it that were taken at most 6 hours before it.
Its *smoothed SG* is their median, or the higher of the middle two, and `stable` judges that in
place of the reading. `SG<` or `SG<=` ends a step only at a reading whose smoothed SG and own SG
both meet it. With fewer than three readings in its window a reading has no smoothed SG, so it can't
end a step or count toward `stable`. `follow` shows both the last reading and its smoothed SG.

Smoothing delays a step by about half the window. Daily samples never fill a 6h window, so a step
that waits for them would never end. Leave `smooth` off a tank that's sampled by hand.

## The log

It's CSV in UTF-8, oldest row first, with a heading that names the columns `time` and `sg`. Other
columns are ignored, and `sg` may be blank. See [examples/tank.csv](examples/tank.csv). Times are in
the computer's time zone, or the one that `TZ` names, unless they end in `Z` or an offset like
`+01:00`.

A log is refused if a gravity has no decimals, such as `1` or `1.`, since that's what a decimal
comma leaves of `1,045`. So a spreadsheet must write 1.000 with its decimals.

Don't write `"` as a ditto mark, since CSV takes all that's between two of them for one cell. A
quoted note may run over several lines, but the log is refused if a date and time stands alone in
such a note, between commas or line breaks.

A logger may be halfway through a row, so a log is refused if it has no line break at its end and
its very last cell is a gravity with fewer than three decimals, such as `1.0` or `1.05`. Try again
when the row is finished, or add a line break to make the reading count. A cut after the third
decimal isn't noticed: `1.052` counts, even if the logger was writing `1.0524`.

The exit code is 1 if the line or the log can't be followed, 2 for a wrong command or a file that
can't be read, 3 if the answer was lost, and 101 for a crash or for help that couldn't be printed.

## Getting the times right

- **Write offsets in the log if the repeated hour matters.** When the clocks go back, they show an
  hour twice. A time in it is taken for the first, unless that is before the row above, so it can
  be an hour early. `2027-10-31 02:30+01:00` leaves no doubt.
- **Use one time zone for every shift.** The remaining line's `from` usually has no offset, so on a
  computer in another zone a hold gains or loses the difference. Set `TZ` if the computers differ.
- **Enter all readings before handing over.** The program keeps no record between runs, and a
  reading from before the handover can't end a step of the remaining line. If one is entered late,
  put it in its place in the log, and hand over again from the older line.

## Limits

- A log is for one tank and one batch. With `smooth` or `stable`, readings from before `from` still
  count.
- A half-written row counts once a line break follows it, and a filter such as `grep` adds one. A
  last time that's cut before its offset counts as a local time.
- `08:00-09:00` is a time with an offset, and a `-` before a temperature means below zero.
- Wort that hasn't begun to ferment is stable, so put an `until SG<` step first.

## What's proved, and what's tested

The proofs start from a line and a log that have been read, and stop before the answer is put into
words. They're about runs that give an answer, and don't rule out a crash.

**Proved,** for every schedule and log.

Following a tank:
- The readings of a log that's accepted are in order of time, and none is before its first time.
- A schedule starts at its `from`, or else at the log's first time, and is followed unless that time
  is missing or still to come. Every reading up to the time asked about counts, and no later one.
- Steps begin in order. Neither time nor rows added to the end of the log undo a step, or change
  when it began.
- A step ends at the first minute when its time is served and a reading meets its condition, if it
  has one.
- A reading is called stable exactly when it fits the definition under [The line](#the-line).
- A hold calls for its own temperature, and a finished schedule for the one that its last step ended
  at. The tank is never sent below the schedule's lowest temperature, or above its highest.
- A ramp has made every move that's due and no other, and never passes its target. It ends with the
  move that reaches the target.

Smoothing:
- The smoothed SGs, and how conditions judge them, are exactly as defined under
  [A floating sensor](#a-floating-sensor). A row that's added to the end of the log never changes an
  earlier one.
- `SG<` or `SG<=` ends a step only at a reading that itself meets the condition. Its window has
  three or more readings, and more than half of them meet it too.

Handing over:
- From the handover on, the remaining schedule calls for the same temperatures as the original, and
  its later steps begin at the same minutes. This holds as long as new rows go at the end of the
  log, and none has a time before the handover.
- Unless the schedule had finished, the next shift has the same window and the same smoothed SGs.

The other scale:
- A converted temperature is rounded to the nearest tenth, so it's within 0.05 of its exact
  conversion, and a move is rounded to the nearest hundredth. In the tag's own scale, neither is
  rounded.

**Changing an old row is outside these rules.** If a row is corrected, taken out or put between
others, the tank can go back a step, and a line that's been handed over can disagree with the
original. So hand over again from the older line.

**Checked on every run** that gives a remaining line:
- The line reads back as exactly the remaining schedule, in the same time zone. If it didn't, the
  program would crash and print no line.
- Before `--scale` converts the line, each rounded ramp is compared with the tag's, move by move. If
  one differs, the line stays in the tag's scale. It's proved that this check is enough: a converted
  schedule begins its steps at the same minutes, and calls for the original's temperatures,
  converted and rounded.

**Only tested:**
- That a line, a log or a local time is read as what it means. That includes finding the log's first
  time, keeping all of its readings, and filling in 0.001 and 36 hours as the limits of stability.
- That a mistake is refused, with its place. That includes a last reading that may be unfinished,
  for which generated logs are cut off at every byte. It also includes a later step's `+4F`, a
  length like `1M`, a gravity with no decimals, and a row that's hidden in a quoted cell. Such a row
  is known by its time, so one whose time is mistyped too passes for part of a note.
- That the commands pass on the right line, log and time, and all that `explain` and `follow` say in
  words, including their count of how long readings have been steady and the smoothed SG that
  `follow` shows.
- That `--scale` converts every temperature that's printed and changes nothing else, such as the
  step or when it began, and that the remaining line is converted whenever it can be.
- That a long log is followed quickly. Each step with a condition may scan the log once, so a line
  with thousands of them takes seconds on a year of readings.

One test compares the path from tag and log to remaining line with a minute-by-minute model. It
hands the tank over every minute, with and without smoothing, in UTC and across four changes of the
clocks. A script runs a year of readings, one a minute, with periods of up to 300 days and windows
from a minute to 10,000 years. Each run takes under a second.

Another model checks `--scale` on drawn ramps, with a handover at every minute. The script also
converts a line of 7,800 very long ramps, which takes under two seconds.
