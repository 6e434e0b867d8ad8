# Reviews

## 2027-01-07, of 32de8e1

**No bug found.**

### What was tried
- 12,000 drawn tags and logs, against a model written apart from the program, in seven time zones
  around changes of the clocks. Each was handed over five times, with or without `smooth` and
  `--scale`. The temperature, whether it had finished and when each step began always agreed.
- 48,000 damaged or cut copies of those tags and logs. None crashed.
- By hand: odd numbers, signs, times and values of `TZ`, and a handover in every zone in 1970, 2027
  and 9998. Logs with a byte order mark, CR, quotes or two headings, and through a link or a pipe.
- A year of one-minute readings. It took 0.2 s with an ordinary tag, and under 5 s with 8,000 or
  9,000 conditions.

### For the owner to decide
Each of these was seen, and could hurt a batch. The likeliest to do harm come first.

Not in README.md or NOTES.md:
1. **A `+` before a temperature doesn't mean "raise by".** `18C until SG<1.020; +3C; hold 2d` gives
   "Drop to 3C", and `64F until SG<1.020; +4F hold 2d` gives "Hold 4F for 48h", with exit 0. `+3C`
   can fairly mean 3C, but `+1/12h` on the same tag is a rise, and `drop 4` in F is refused because
   it would freeze the beer. Should a `+` be refused there?
2. **A decimal comma can read as SG 1.000.** Under the heading `time,sg,note`, the row
   `2027-01-02 08:00,1,045` has the gravity 1 and the note 045. It ends `until SG<1.020`. Should a
   gravity with no decimals be refused?
3. **Ditto marks hide readings.** If two rows have just `"` as their note, CSV takes all between
   them for one note. With `2027-01-02 08:00,1.030,"` and then `2027-01-03 08:00,1.015,"`, the 1.015
   is never seen, and the step goes on. Should a note that holds what looks like a row be refused?
4. **A row that's corrected after a handover doesn't reach the remaining line.** If 1.004 was typed
   for 1.040, `18C until SG<1.020; drop 2` is handed over as `2C`. Once the row is mended, the
   original calls for 18C again, and the remaining line still for 2C. README.md's advice to hand
   over again speaks only of a reading that's entered late.

Named in README.md or NOTES.md, and as they say:

5. **Without `smooth`, one wrong low reading ends a step,** as in 4. With it, a row that's entered
   twice counts twice: 1.050, and an hour later the same 1.005 twice, end `until SG<1.020`.
6. **`--scale C` often leaves the remaining line in F,** as for `64F; +1/12h to 70`, though the
   ticket asks for it in C. The exit code is 0, and the only warning is on standard error.
7. **A converted handover loses the tag's number.** `65F hold 3d` is handed over as 18.3C, which
   `--scale F` then shows as 64.9F.
8. **A reading that's entered late can't end a step of the remaining line.** After a handover at
   09:00, a 1.015 from 08:00 leaves `until SG<1.020` waiting. `follow` shows that reading, and
   doesn't say why it didn't count.
9. **`smooth 6h` on daily samples never ends a step.** `follow` says that there's no smoothed SG,
   but `remaining` gives no warning.
10. **A last row that's cut short can still count.** `1.020`, on its way to `1.0204`, ends
    `until SG<=1.020`, and the next run goes back a step. Where `time` is the last column, a time
    that's cut before its offset also counts, as a local time, which the documents don't mention.
11. **Times without an offset can be off.** A line handed over in Berlin starts an hour late on a
    computer in UTC. And when the clocks go back, two rows at 02:30 are both taken for the first, so
    a hold that begins at the second ends an hour early.
