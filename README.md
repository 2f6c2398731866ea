# Reruns after failed controls

This program simulates a drinking water lab, to show what faults cost in reruns and lost samples. Instruments measure samples in groups, with a known control before and after each group, and report to a desk over an unreliable network. The desk releases the results that two passing controls vouch for, and sends doubtful samples to another instrument.

## A first run
In [examples/first.json](examples/first.json), the instrument Alder begins to read too high at minute 10.

    {
      "control": {"known": 10, "tolerance": 1},
      "instruments": [
        {"name": "Alder", "minutes": 3, "ml": 10, "group_size": 2,
         "drifts": [{"from": 10, "bias": 2.5}]},
        {"name": "Birch", "minutes": 4, "ml": 10, "group_size": 2}
      ],
      "samples": [
        {"name": "school", "ml": 50, "deadline": 60, "level": 3.2},
        {"name": "well", "ml": 15, "deadline": 60, "level": 6.4},
        {"name": "tower", "ml": 50, "deadline": 90, "level": 0.45}
      ]
    }

Build the program, and run it on that scenario.

    stet build
    tmp/main examples/first.json

It prints this report.

    Released: 2
    sample  result  instrument  controls at  minute  deadline  ml left
    school  3.200   Birch       14 and 24    25      60        30
    tower   0.450   Birch       4 and 14     15      90        40

    Reruns: 1
    sample  minute  deadline  from   to     why
    school  15      60        Alder  Birch  failed control

    Collect again: 1
    sample  minute  deadline  ml left  why
    well    15      60        5        too little left (failed control on Alder)

Alder takes the two most urgent samples, and the control after them fails, so both are pulled back. Birch reruns the school's sample. The well's has too little left for another attempt, so it must be collected again.

There are two larger examples. [A morning](examples/morning.json) has a drift, a power cut and an outage ([report](examples/morning.txt)). In [a day](examples/day.json), bottles come in over eight hours ([report](examples/day.txt), with `--failed-controls`).

## The command
Give it a scenario's file, or `-` to read standard input. `--failed-controls` adds a list of the controls that failed. `--seed 7` chooses which messages are lost, repeated and delayed, and the same seed gives the same run.

The exit code is 0 for a finished run, even if samples must be collected again. It's 1 for a mistake in the scenario, 2 for a wrong command line or a file that can't be read, and 3 if the output was lost.

## A scenario
Times are whole minutes from 0, volumes are whole milliliters, and concentrations have up to three decimal places. No number may be over 1,000,000. Defaults are in parentheses.

| Field | Meaning |
|-|-|
| `control` | It has a `known` concentration, and passes within the `tolerance` on either side. `max_gap` is the most minutes between the two controls around a result (no limit). It must be at least two measurements and two `max_delay`s on every instrument. |
| `instruments` | Each has a `name`, the `minutes` that a sample or a control takes, the `ml` that an attempt takes, and its largest `group_size`. |
| `samples` | Each has a `name`, its `ml`, the true `level` in the water, the minute that it `arrives` (0), and a `deadline`, which is the last minute in which the desk may release it. One that arrives after its deadline is listed at that deadline, with all its volume. |
| `network` | It may give a `loss_percent` (0), a `duplicate_percent` (0), and the `max_delay` of a message (1). |
| `patience` | This is how overdue an instrument's next report may be before its work is pulled back (10). |

A scenario is refused if it has no instrument, an unknown field or a blank name, or if two samples or two instruments have names that look the same.

An instrument may also have lists of faults. Each lasts `from` a minute `until` another, or for good if there's no `until`.

| Fault | Meaning |
|-|-|
| `drifts` | A `bias` is added to each measurement that ends during it, and drifts that overlap add up. Controls can't catch one that's within the tolerance, or that comes and goes between two of them. |
| `power_cuts` | It stops and loses what it has drawn, even in a pause, but its log survives. It restarts once it has power and isn't paused. |
| `outages` | It keeps working, but its messages are lost, both ways. |
| `pauses` | It does nothing, and messages that reach it are lost, so a long pause can make its report overdue. A measurement that's under way ends one minute later for each paused minute, however the pauses overlap. |

If a lab has both pauses and a `max_gap`, a smaller `group_size` leaves room for the pauses. Take 100 samples of 50 ml that are due in a day, a `max_gap` of 45, and two instruments that take 3 minutes and 10 ml, and pause for 2 minutes in every 30. With groups of up to 20, reruns drain 53 of the samples. With groups of 12, all 100 are released.

## Reading the report
A rerun's `from` and `why` name the attempt that it replaces, and say why that was pulled back. A sample to collect again has the same in parentheses, if its last attempt was pulled back. The reason is `failed control`, `restart`, `controls too far apart` (both passed, but a pause left them more than `max_gap` apart) or `report overdue`. An overdue attempt can get a second reason, as in `report overdue, then failed control`. It can also be drawn after the rerun that replaced it, so two reruns in a row can both be from A to B.

The run ends as soon as every sample has an outcome, and the report goes by what the desk has read by then. So `report overdue` alone doesn't mean that the instrument is sound. Nor can the desk know whether a sample was drawn if its offer to an instrument is still unanswered. Its `ml left` is then a range such as `30 to 40`, which runs from all such offers being drawn to none. A rerun that's marked `(offer unanswered)` may never have happened.

`--failed-controls` lists each series of failed controls on an instrument, which only a passing control ends. `failed at` and `result` are those of its first control, and `times` is how many failed. `last passed` and `passed again` are the passing controls on either side, or `none` and `not yet`. `pulled back` is how many samples were drawn in the group that its first control ended.

## What's proved
The numbers are those of the rules in [NOTES.md](NOTES.md). The proofs hold for every scenario and seed, in runs that finish. They stop at the desk's records and the instruments' logs, before anything is printed.

1. A released result is that sample's reading in one instrument's own log, between two passing controls, with no missing entry, restart or failed control between them. When the desk reads such a group, and it's within any `max_gap`, it releases each sample that has no outcome and isn't past its deadline.
2. Every draw is charged once, in full, even if the desk never hears of it, and what's left is never negative. Volume comes back only when the desk reads that an offered sample wasn't drawn.
3. The desk reads each log up to the first missing entry. It pulls back the groups that end in a failed control, a restart or a control after `max_gap`, and the work at an overdue instrument, and nothing else.
4. Every offer is in deadline order. A new one has time for its whole group, and passes over no more urgent sample that this instrument could take. An instrument that says it's ready gets an offer, unless it has one, some of its log is missing, or no waiting sample could go to it and fit. A sample is rerun only once its earlier attempts are pulled back, and never on the instrument that had it last. An instrument draws only what it's offered and can still finish, and only if its last control passed, with no restart since.
5. Each sample is released or given up by its deadline, and no later minute changes that.
6. A sample is given up early only if no attempt is open, and every instrument that may take it lacks the time or the volume.
7. An attempt's reason names a failed control, a restart or controls too far apart just when the desk has read that it ended that way.
8. An attempt whose offer was answered was really drawn. What's left after all the draws in the logs is within the sample's range, whose ends differ by just the milliliters of its unanswered offers.
9. No result rests on controls that are more than `max_gap` apart. A group is offered and drawn only if it has time to close within that, and an instrument says that it's ready only while one sample still fits.
10. No sample is offered or drawn before it arrives. One that arrives after its deadline is given up at that deadline, untouched. No other is given up as not here, or before it arrives.
11. An instrument logs nothing in a paused minute. It logs a restart only after a power cut, and only a drift can fail a control.
12. If the desk clears several results for a sample in one minute, it releases the one from the instrument that comes first in the input.

Time (4, 6 and 9) is judged as if each message took `max_delay`, and there were no faults. So a group that had time can still end too late, and a sample can be given up that quicker messages would have saved.

It's also proved that an instrument's `times` add up to the failed controls in the log that they're counted from, and that each `failed at` and `result` are those of a control that failed.

The proofs of rules 1 to 3 rely on checks that are made as the program runs. It stops if a log draws a sample that wasn't offered, closes a group that no passing control opened, or would release a group without one reading for each sample drawn. Ranges, and the desk's other assumptions about its own records, are checked as it runs too.

## What's only tested
- Every run ends, and none of those checks fails.
- The logs say what happened in the lab. A power cut is logged as a restart, a reading is the true level plus any drift, and measurements take as long as they should.
- Each fault does what the table above says. In particular, a paused instrument keeps its group, and only a pause leaves a group's controls too far apart.
- The network loses and delays messages as it's asked to. Entries and offers still get through, so samples do get released when there's time and volume.
- The seed never changes the report when there's no loss and `max_delay` is 1.
- Reports fall due and fresh controls start in the right minute, groups are as full as they may be, and ties between offers are broken as NOTES.md says.
- A hopeless sample is given up at once, and with the right reason if several stop it.
- Scenarios are read and refused as described, and the four lists are printed correctly. That includes which attempt a row names, where a series of failed controls begins and ends, and that the list stops where the desk's reading did.

src/audit.tests runs generated labs with every kind of fault. It checks the twelve rules against the scenario and the instruments' own logs, and reads back every printed row. The tests in src/whole_labs/ compare whole reports. To run all the proofs and tests, use `stet prove --thorough` and then `stet test --thorough --scripts`.

## How long it takes
| Lab | About | Script |
|-|-|-|
| 10,000 samples at once | 0.2 seconds | test/limits.sh |
| 100,000 samples at once | 12 seconds | |
| A month in which 10,000 samples arrive, on ten instruments | 0.1 seconds | test/month.sh |
| That month, with thousands left waiting beside idle instruments | 2 seconds | test/month.sh |
| Tens of thousands of samples left waiting for months | Minutes | |
| 20,000 samples, and a wait of a million minutes for a deadline | 1 second more for the wait | test/waiting.sh |
| A year of hourly faults on ten instruments, in any order | 1 second, in step with the days | test/year.sh |
| Ten samples that are each rerun every hour for a year | 11 seconds | |

A run is also slow if a huge `patience` keeps a very large offer repeating. Every control stays in its log, so a million minutes on ten instruments with a `max_gap` of 4 take about 260 MB.

## Where the code is
An instrument (src/instruments.stet) writes each control, draw, reading and restart in a numbered log, and repeats entries until the desk acknowledges them. The desk (src/desk.stet) reads each log strictly in order, and decides what's offered, released, pulled back or given up. src/simulation.stet runs both, and plays the world around them, so neither sees the faults or the true levels.

The main claims are on `run` in src/simulation.stet, and on `Desk` and `Desk.step` in src/desk.stet. Most of their words are defined in src/simulation_terms.stet, src/desk_terms.stet and src/bookkeeping.stet.
