# Notes

## Open questions about the spec
- **Is `drop 2` "to 2 degrees" or "by 2 degrees"?** It's read as *to* 2, the usual cold crash. The
  explanation and the remaining line both say "to", and `drop by 2` gives the other meaning.
- **Does `+1/12h` move in steps or smoothly?** In steps, as a person would set a tank: one degree
  after each full 12 hours. The ramp ends when it reaches its target.
- **How flat is "stable", and how long a gap is too long?** SG has to stay within 0.001, highest to
  lowest, with at most 24 hours between readings. A tag can set both, with `within` and `gap`.
- **Can `hold stable 48h` end at once, if SG was already stable when it began?** No. It lasts at
  least 48 hours. `until stable 48h` is the form that can.

## Rules that must always hold
1. Steps run in the order written, and neither time nor a new reading sends the tank back a step.
2. A step ends as soon as its time is served and its condition is met, and never before.
3. Gravity is only called stable when readings span the whole period, agree with each other, and
   have no gap that's too long.
4. A ramp never passes its target, and never moves faster than the tag says.
5. The next shift, following the remaining line, does just what the original line called for. Not
   a minute of a hold is lost or added.
6. A line or a log that can't be understood is refused, with the place of the mistake.
