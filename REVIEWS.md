# Reviews

## 2027-01-09, of 2241e30
One bug, which is rare. No wrong release, wrong volume or panic was found.

### Bug: a rerun can go straight back to the instrument that drew from it last
Run this with `--seed 33 --failed-controls`. It happens for 2 of the seeds from 1 to 299.

    {"control": {"known": 10, "tolerance": 1}, "network": {"max_delay": 5}, "patience": 0,
     "instruments": [
      {"name": "A", "minutes": 3, "ml": 10, "group_size": 1,
       "drifts": [{"from": 10, "until": 35, "bias": 5}], "outages": [{"from": 6, "until": 18}]},
      {"name": "B", "minutes": 3, "ml": 10, "group_size": 1,
       "drifts": [{"from": 10, "until": 35, "bias": 5}]}],
     "samples": [{"name": "tap", "ml": 50, "deadline": 200, "level": 2.5}]}

B draws from `tap` at minute 20, and A at 21. The report shows that: their closing controls fail two measurements later, at 26 and 27, and the desk reads both logs.

**The right answer** is that the next try goes to B. A had the sample last, and NOTES.md says that "a rerun never goes straight back to the instrument that just had it".

**The program** reruns it `from B to A` at minute 40, so A draws twice in a row, at 21 and 42.

It can also cost a sample. Give A `"ml": 30`, with the same seed, so that 10 ml are left after both draws. B takes 10 ml, didn't have it last and has 170 minutes, so rule 6 forbids giving it up. The program lists it at minute 30 as `too little left (failed control on B)`.

### For the owner to decide
README.md or NOTES.md allows each of these, but each could hurt. They were tried with a control of 10 ± 1, instruments that take 3 minutes and 10 ml, and samples of 50 ml due at 500, unless it says otherwise.

1. **A pause of one minute can cost a whole group** (the open question in NOTES.md). Groups are filled right up to `max_gap`, so it needn't be a long one. With one instrument, a `group_size` of 20, a `max_gap` of 44 and a pause from 9 until 10, all 13 samples are to be collected again at minute 49, each with 40 ml and 451 minutes left. The ticket wanted pauses to stop costing reruns and volume. Should a group leave some slack, or may such a sample go back to the same instrument, whose controls both passed?
2. **A full bottle can be lost beside an idle instrument.** A pauses for good at minute 4, just as the offer of a 10 ml sample reaches it, and never draws. B is idle all day. The sample is listed only at minute 500, with `0 to 10` ml.
3. **A sample can wait all day for an instrument that never answers.** B is paused from minute 0. A fails a control at 11 and passes again at 14. Its sample is neither rerun nor listed until minute 493, too late to collect another.
4. **A fresh control can cost an urgent sample.** With a `max_gap` of 45, one that arrives at 42 and is due at 53 is given up, though the instrument has stood idle since minute 3.
5. **A result can be far off, or negative.** A drift of 50 from 7 until 10 falls between two controls, and a level of 2.5 is released as `52.500`. A drift of -0.9 is within the tolerance, and 0.3 is released as `-0.600`, with no mark.

### What was tried
- A separate model of README.md and NOTES.md, on 30,000 random labs with a sound network and every fault, arrivals and `max_gap`. All four lists matched, apart from 27 labs that were skipped because two instruments cleared one sample in the same minute.
- 30,000 more on networks that lose, repeat and delay, checking each release and each rerun's reason against the scenario's faults.
- About 80 odd inputs: look-alike names, control characters, forms and limits of numbers, repeated and misspelled fields, other encodings, a file cut short or doubled, and extreme seeds. Also a folder, a full disk, and the report piped back in.
- Large labs. A year of 100,000 arrivals with daily faults takes 8 seconds. The slowest was 100,000 samples at once in groups of one, at 23.

## 2027-01-09, second review, of d73ebe5
One new bug, which is of speed alone. No wrong release, wrong volume or panic was found. The first review's bug is still open.

### Bug: a year of hourly faults takes minutes
This prints a lab with ten samples a day, whose ten instruments each have a short pause and a short outage every hour. Its argument is the number of days.

    import json, sys
    end = int(sys.argv[1]) * 1440
    def hourly(start): return [{"from": t, "until": t + 2} for t in range(start, end, 60)]
    print(json.dumps({"control": {"known": 10, "tolerance": 1},
      "instruments": [{"name": f"i{i}", "minutes": 3, "ml": 10, "group_size": 10,
        "pauses": hourly(10 + i), "outages": hourly(30 + i)} for i in range(10)],
      "samples": [{"name": f"s{t}", "ml": 100, "level": 1, "arrives": t, "deadline": t + 240}
        for t in range(0, end, 144)]}))

**The right answer** is a report within seconds. 30 days take 0.8 seconds, and the year takes 0.7 without its faults. The ticket says that an instrument "often stops", so a real lab has thousands of pauses in a year.

**The program** takes 10 seconds for 90 days, and **166 for 365**, to release 3,650 samples with no rerun. The pauses alone take 61. README.md does say that it "takes longer with thousands of faults", but not that the time grows with the square of the days. The month that the owner asked for is fast enough.

### For the owner to decide
README.md or NOTES.md allows each of these, but each could hurt. Unless it says otherwise, the control is 10 ± 1, A and B take 3 minutes and 10 ml in groups of one, and the sample has 50 ml and a level of 2.5, and is due at 500.

1. **Pauses alone can make an instrument draw from a sample again, until it's empty.** The ticket and rule 11 say that a pause never makes one "draw again what it has drawn", but the open question in NOTES.md allows it, so one of them has to give.
   - With a `max_gap` of 12, pause A from 9 until 14 and B from 19 until 24. A draws at 5, B at 18, and A again at 31.
   - Take 100 samples due at 1440, groups of 20 and a `max_gap` of 45, and pause both instruments for 2 minutes in every 30, from minute 20. There are 309 reruns, and **53 samples are drained to 0 ml**, though no control fails. Without the pauses, all 100 are released with no rerun.
2. **One lost answer can strand a rerun beside a sound instrument.** A has a drift of 5 from 10 until 12, and passes again at 14. B draws the rerun at 13, and has an outage from 14 for good. The sample never goes back to A, since the desk can't tell that B has had it. It's listed only at minute 500, with `30 to 40` ml. If the outage begins at 15, A releases it at 38.
3. **Two cleared results can disagree, and the report shows only one.** A has an outage from 7 until 26, and a drift of 50 from 8 until 9. Its late report releases `52.500`. Add a sample that arrives at 100, so that the run goes on. The desk then also reads B's rerun, which is 2.500 between two passing controls, but that's shown nowhere.
4. **If both are cleared in the same minute, the seed picks the result,** even on a network that loses nothing and always takes a minute. End that outage at 29, and make the drift 0.9. Seed 1 releases `2.500`, and seed 5 releases `3.400`. Nothing gives a rule for this tie.
5. **Catching up can take three times as long as NOTES.md says.** Its three hours for 1,400 entries hold for a `max_delay` of 1. With 5, it's over nine hours, in which the instrument gets no work. This was tried on a one-minute instrument, with an outage and a drift of 5 from 0 until 1400.
6. **A year's backlog is slow too.** The backlog of test/month.sh, grown to 100,000 arrivals in a year, with no faults and no `max_gap`, takes 89 seconds.

### What was tried
- 30,000 random labs of up to five instruments, with every fault, up to 80% loss and delays of up to 20. A scratch build printed the instruments' own logs. Each log matched a separate replay of the scenario's faults, and the committed program's releases, volumes, reruns, early give-ups and failed controls agreed with the logs.
- The same labs against older builds, since two tickets promise that reports stay as they were. They were identical to 3563151's without pauses, and to dc6683d's without arrivals and `max_gap` as well.
- The same labs with their faults split, overlapped and shuffled, and without `--failed-controls`. The reports didn't change.
- About 50 more odd inputs: blank, wide and right-to-left names, huge exponents, a million open brackets, links, repeated options, and a pipe that stalls for a minute. The only oddity is that a name of just U+3164 or U+2800 is accepted, and looks blank.
- Labs of 100 instruments for a year, and of 1,000 for a month, which take about 7 seconds each.
