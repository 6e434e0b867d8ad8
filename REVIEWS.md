# Reviews

## 2027-01-07, of 32de8e1

**No bug found.**

### What was tried
- 12,000 drawn tags and logs, against a model written apart from the program, in seven time zones
  around changes of the clocks. Each was handed over five times, with or without `smooth` and
  `--scale`. The temperature, whether it had finished and when each step began always agreed.
- 48,000 damaged or cut copies of those tags and logs. None crashed.
- By hand: odd numbers, signs, times and values of `TZ`, and a handover in every zone in 1970, 2027
  and 9998. Logs with a byte order mark, CR, quotes or two headings, and through a link or a pipe.
- A year of one-minute readings. It took 0.2 s with an ordinary tag, and under 5 s with 8,000 or
  9,000 conditions.

### For the owner to decide
Each of these was seen, and could hurt a batch. The likeliest to do harm come first.

Not in README.md or NOTES.md:
1. **A `+` before a temperature doesn't mean "raise by".** `18C until SG<1.020; +3C; hold 2d` gives
   "Drop to 3C", and `64F until SG<1.020; +4F hold 2d` gives "Hold 4F for 48h", with exit 0. `+3C`
   can fairly mean 3C, but `+1/12h` on the same tag is a rise, and `drop 4` in F is refused because
   it would freeze the beer. Should a `+` be refused there?
2. **A decimal comma can read as SG 1.000.** Under the heading `time,sg,note`, the row
   `2027-01-02 08:00,1,045` has the gravity 1 and the note 045. It ends `until SG<1.020`. Should a
   gravity with no decimals be refused?
3. **Ditto marks hide readings.** If two rows have just `"` as their note, CSV takes all between
   them for one note. With `2027-01-02 08:00,1.030,"` and then `2027-01-03 08:00,1.015,"`, the 1.015
   is never seen, and the step goes on. Should a note that holds what looks like a row be refused?
4. **A row that's corrected after a handover doesn't reach the remaining line.** If 1.004 was typed
   for 1.040, `18C until SG<1.020; drop 2` is handed over as `2C`. Once the row is mended, the
   original calls for 18C again, and the remaining line still for 2C. README.md's advice to hand
   over again speaks only of a reading that's entered late.

Named in README.md or NOTES.md, and as they say:

5. **Without `smooth`, one wrong low reading ends a step,** as in 4. With it, a row that's entered
   twice counts twice: 1.050, and an hour later the same 1.005 twice, end `until SG<1.020`.
6. **`--scale C` often leaves the remaining line in F,** as for `64F; +1/12h to 70`, though the
   ticket asks for it in C. The exit code is 0, and the only warning is on standard error.
7. **A converted handover loses the tag's number.** `65F hold 3d` is handed over as 18.3C, which
   `--scale F` then shows as 64.9F.
8. **A reading that's entered late can't end a step of the remaining line.** After a handover at
   09:00, a 1.015 from 08:00 leaves `until SG<1.020` waiting. `follow` shows that reading, and
   doesn't say why it didn't count.
9. **`smooth 6h` on daily samples never ends a step.** `follow` says that there's no smoothed SG,
   but `remaining` gives no warning.
10. **A last row that's cut short can still count.** `1.020`, on its way to `1.0204`, ends
    `until SG<=1.020`, and the next run goes back a step. Where `time` is the last column, a time
    that's cut before its offset also counts, as a local time, which the documents don't mention.
11. **Times without an offset can be off.** A line handed over in Berlin starts an hour late on a
    computer in UTC. And when the clocks go back, two rows at 02:30 are both taken for the first, so
    a hold that begins at the second ends an hour early.

## 2027-01-07, of f0f4fb6

**No bug found.** The code is the same as above, so this review looked where that one didn't.

### What was tried
- The words. For 10,000 drawn tags, in many spellings, all that `explain` printed agreed with a
  separate model. So did `follow`'s status and table at four times each, with or without `smooth`
  and `--scale`. The remaining line always gave the same temperature and countdowns.
- A log that runs through each change of the clocks, in all 598 zones, in 2011, 2027, 2038 and 2100.
  Every step began when Python's zones say. `TZ` as a rule or a path agreed with `date`.
- 3,000 logs with one mistake, after blank lines and notes of several lines. Each refusal named the
  right line.
- 3,000 runs while a logger wrote a byte at a time and replaced the file. None ended a step wrongly.
- By hand: near misses of the grammar, other ISO 8601 forms, repeated options, a tag that begins
  with a minus, and logs with two tanks or two batches.
- 60 days of readings, one a second, which took about a second and 254 MB. A million rows in one
  minute, 200,000 columns and a 40 MB note each took under a second.

### For the owner to decide
These go on from the list above. Each was seen, with exit 0, and could hurt a batch. The likeliest
to do harm come first.

Not in README.md or NOTES.md:

12. **A pipe can defeat the check for an unfinished reading.** A log that ends in
    `2027-01-01 08:15,1.0`, with no line break, is refused. But `grep` adds the line break, so after
    `grep -v '^#' tank.csv | ferment remaining '18C until SG<1.020; drop 2' -` the answer is `2C`.
    The `1.0` also counts if a restarted logger goes on from a new line. Refusing every gravity with
    under three decimals would settle this and 2, but would also refuse a spreadsheet's `1.05`.
13. **`1M` is a minute, though a brewer may mean a month.** `2C hold 1M; 10C` calls for 10C after
    one minute, and `explain` only says "for 1m". `1w` is refused. Should a capital `M` be?
14. **A range of times is read as an offset.** In UTC, a sample logged as `2027-01-02 08:00-09:00`
    is taken for 17:00, so the hold that it begins ends eight or nine hours late.

Follow from README.md or NOTES.md, which don't warn of the harm:

15. **Another tank's readings count.** Under `time,tank,sg`, FV2's 1.008 ends `until SG<1.020` for
    FV1, which is at 1.052. Should README.md say that a log is for one tank and one batch?
16. **With `smooth`, the last batch can end the new one's step, despite `from`.** The log has 1.010
    at 06:00, 07:00 and 08:00, and the new wort's 1.052 at 12:00. Then
    `from 2027-01-03 12:00; smooth 6h; 18C until SG<1.020; drop 2` calls for 2C at 12:00. Without
    `smooth`, it stays at 18C. A handover needs those earlier readings, so this may have to stay.
17. **Without `from`, the first row decides when the schedule began.** If it's dated 2026-01-02 for
    2027-01-02, `18C hold 10d; drop 2` calls for 2C a day after pitching. And if the log's oldest
    rows are cleared out, a finished hold starts again. `remaining` shows neither start.
18. **A fermentation that hasn't begun is stable.** Daily readings of 1.052, 1.052 and 1.051 take
    `10C hold stable 48h; drop 2` to 2C. An `until SG<` step before it prevents that.
19. **`remaining` doesn't say that it left out a later reading.** If the last row is a 1.015 dated
    2027-04-01 for 2027-01-04, `until SG<1.020` goes on waiting. Only `follow` mentions the row.
20. **A cold hold is served even if the tank never cooled.** `18C hold 3d; drop 2 hold 2d; 4C`
    finishes after five days, though the log's `temp` column still says 18.
