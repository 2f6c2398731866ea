# Reviews

## 2027-01-09, of 2241e30
One bug, which is rare. No wrong release, wrong volume or panic was found.

### Bug: a rerun can go straight back to the instrument that drew from it last
Run this with `--seed 33 --failed-controls`. It happens for 2 of the seeds from 1 to 299.

    {"control": {"known": 10, "tolerance": 1}, "network": {"max_delay": 5}, "patience": 0,
     "instruments": [
      {"name": "A", "minutes": 3, "ml": 10, "group_size": 1,
       "drifts": [{"from": 10, "until": 35, "bias": 5}], "outages": [{"from": 6, "until": 18}]},
      {"name": "B", "minutes": 3, "ml": 10, "group_size": 1,
       "drifts": [{"from": 10, "until": 35, "bias": 5}]}],
     "samples": [{"name": "tap", "ml": 50, "deadline": 200, "level": 2.5}]}

B draws from `tap` at minute 20, and A at 21. The report shows that: their closing controls fail two measurements later, at 26 and 27, and the desk reads both logs.

**The right answer** is that the next try goes to B. A had the sample last, and NOTES.md says that "a rerun never goes straight back to the instrument that just had it".

**The program** reruns it `from B to A` at minute 40, so A draws twice in a row, at 21 and 42.

It can also cost a sample. Give A `"ml": 30`, with the same seed, so that 10 ml are left after both draws. B takes 10 ml, didn't have it last and has 170 minutes, so rule 6 forbids giving it up. The program lists it at minute 30 as `too little left (failed control on B)`.

### For the owner to decide
README.md or NOTES.md allows each of these, but each could hurt. They were tried with a control of 10 ± 1, instruments that take 3 minutes and 10 ml, and samples of 50 ml due at 500, unless it says otherwise.

1. **A pause of one minute can cost a whole group** (the open question in NOTES.md). Groups are filled right up to `max_gap`, so it needn't be a long one. With one instrument, a `group_size` of 20, a `max_gap` of 44 and a pause from 9 until 10, all 13 samples are to be collected again at minute 49, each with 40 ml and 451 minutes left. The ticket wanted pauses to stop costing reruns and volume. Should a group leave some slack, or may such a sample go back to the same instrument, whose controls both passed?
2. **A full bottle can be lost beside an idle instrument.** A pauses for good at minute 4, just as the offer of a 10 ml sample reaches it, and never draws. B is idle all day. The sample is listed only at minute 500, with `0 to 10` ml.
3. **A sample can wait all day for an instrument that never answers.** B is paused from minute 0. A fails a control at 11 and passes again at 14. Its sample is neither rerun nor listed until minute 493, too late to collect another.
4. **A fresh control can cost an urgent sample.** With a `max_gap` of 45, one that arrives at 42 and is due at 53 is given up, though the instrument has stood idle since minute 3.
5. **A result can be far off, or negative.** A drift of 50 from 7 until 10 falls between two controls, and a level of 2.5 is released as `52.500`. A drift of -0.9 is within the tolerance, and 0.3 is released as `-0.600`, with no mark.

### What was tried
- A separate model of README.md and NOTES.md, on 30,000 random labs with a sound network and every fault, arrivals and `max_gap`. All four lists matched, apart from 27 labs that were skipped because two instruments cleared one sample in the same minute.
- 30,000 more on networks that lose, repeat and delay, checking each release and each rerun's reason against the scenario's faults.
- About 80 odd inputs: look-alike names, control characters, forms and limits of numbers, repeated and misspelled fields, other encodings, a file cut short or doubled, and extreme seeds. Also a folder, a full disk, and the report piped back in.
- Large labs. A year of 100,000 arrivals with daily faults takes 8 seconds. The slowest was 100,000 samples at once in groups of one, at 23.
