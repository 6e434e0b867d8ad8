# Notes

## Rules that must always hold
1. Steps run in the order written, and neither time nor a row added to the end of the log sends the
   tank back a step.
2. A step ends as soon as its time is served and its condition is met, and never before.
3. Gravity is only called stable when readings span the whole period, agree with each other, and
   have no gap that's too long. In a smoothed line, that's asked of the smoothed SGs.
4. A ramp never moves faster than the tag says, and never passes its target. Its last move is
   smaller if a whole one would overshoot.
5. Every remaining line is accepted, and the next shift, following it, does just what the original
   line called for. It allows the same gaps and smooths in the same way, and not a minute of a hold
   is lost or added. With `--scale`, a temperature that's rounded to the controller's tenth counts
   as the same, and a remaining line that rounding would otherwise change stays in the tag's scale.
6. A line or a log that can't be understood is refused, with the place of the mistake.
7. A last reading that may have been cut short of its third decimal never ends a step. A log is
   refused as unfinished only if its very last cell is a gravity with fewer than three decimals.
8. In a smoothed line, `SG<` or `SG<=` ends a step only at a reading that itself meets it, and only
   when more than half of that reading's window of three or more meet it.
9. A row added to the end of the log never changes an earlier reading's smoothed SG.
10. `--scale` never changes which step `follow` reports, or when a step began.
11. With `--scale`, the temperature that the tank should be at is shown within 0.05 of its exact
    conversion.
12. No row of an accepted log is hidden inside a quoted cell, even one of the heading's. A row is
    known by its date and time, so one whose time is mistyped too passes for part of a note. That
    time has a form that the `time` column takes, whatever its year. It stands alone in a cell of
    several lines, with a comma, a CR, an LF or the cell's own quote on each side, apart from
    spaces.
13. An empty row that's skipped when a line break follows it is also skipped at the very end of the
    log.

## Other rules
These are the rules that a user would notice, and that neither SPEC.md nor README.md gives.

### Reading a line
- Case doesn't matter, except in a length like `1M`. A `°`, a last `;` and `hold until` for `until`
  are allowed. So is a `+` before the first step's temperature, or after `to`, `by` or `drop`.
- `smooth 6h;` may come once, on either side of any `from`, and its length is at least a minute. One
  among the steps is refused, with the advice that it goes before the first, even if it's a second.
- A ramp whose sign points away from its target, or that is already there, is refused. So is a
  `drop` to a higher temperature.
- In a Fahrenheit line, a `drop` below 28 needs its `to` or `by` even with an `F` after its number.
  The refusal offers both, and for `drop -5` they're `drop to -5` and `drop by 5`.

### Reading a log
- A log is refused if a time goes backward, has no time of day, or was skipped by the clocks. So
  is one with two `time` or `sg` columns, or a row with more or fewer cells than the heading.
- A row is empty, and is skipped, if its cells have only spaces. Those include no-break, zero-width
  and other Unicode spaces, but in any other row, such a space in `time` or `sg` is refused.
- A last reading that may be unfinished is refused whatever time is asked about, and even if it has
  quotes or spaces around it.
- A gravity with an exponent has the decimals of the number written out. So `1e0` has none, and
  `105E-2` has two.

### Numbers and times
- Numbers that are read are never rounded. Gravity is 0.800 to 1.500 with up to six decimals, which
  keeps out 1020 and degrees Plato, and `within` is at most 0.100. Temperatures are -999 to 999 with
  up to two decimals. Years are 1970 to 9998, and a length of time is whole minutes, up to 10,000
  years. Seconds are dropped from times.
- The program writes a time with no offset from UTC, except in two cases. One that the clocks show
  twice has its offset. And where a zone's offset isn't whole minutes, or is a day or more, times
  are written in UTC, with a `Z`.

### Following a tank
- Only a reading taken at or after the end of a step's timed part can end it. Earlier ones still
  count toward stability, so `until stable 48h` can end at once. One reading can end several steps.
- A reading's stability is judged from its own row and those above it, but any reading in the minute
  that a step began can end that step. So if a stable 1.021 and then 1.015 share a minute,
  `until SG<1.020; until stable 48h` ends both steps.
- Each row with an `sg` counts toward a window, even if it shares its minute with another, so three
  rows in one minute give a smoothed SG.
- In a smoothed line, `follow`'s lines on steadiness go by the smoothed SGs, and are left out until
  there is one. A reading that has none doesn't put off the time when the next is due.

### The remaining line
- It leaves out `gap 36h`, which is the default, and keeps any other gap.
- It has any `smooth` straight after its `from`, even if no condition is left. That of a finished
  schedule is just its `from` and its last temperature.

### The other scale
- `--scale` takes its letter in either case, and may come before the command.
- The words go by the tag's own numbers. So a drop or a ramp is still called one when rounding makes
  both of its ends the same.
- If one step of the remaining line can't be converted, none is, and the exit code is still 0. The
  rest of `follow`'s answer is converted all the same.
- A converted remaining line loses the tag's own number: 65F is handed over as 18.3C, which
  `--scale F` shows as 64.9F.
