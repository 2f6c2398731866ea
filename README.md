# Reruns after failed controls

A simulation of a drinking water lab. Instruments measure samples in groups, with a known control before and after each group, and report to a desk over an unreliable network. The desk releases the results that two passing controls vouch for, and sends doubtful samples to another instrument. The command lists the released results, the reruns, and the samples that must be collected again.

    stet build
    tmp/main examples/morning.json
    tmp/main examples/morning.json --seed 7

The first run prints [examples/morning.txt](examples/morning.txt). The seed chooses which messages are lost, repeated and delayed, and the same seed gives the same run. Give `-` as the file to read standard input. The exit code is 0 for a finished run, even if samples must be collected again, 1 for a mistake in the scenario, 2 for a wrong command line or a file that can't be read, and 3 if the output was lost.

## A whole day
In [examples/day.json](examples/day.json), bottles come in over eight hours, and the controls around a result may be at most 45 minutes apart.

    tmp/main examples/day.json --failed-controls

    Released: 7
    sample     result  instrument  controls at  minute  deadline  ml left
    school     3.200   Alder       3 and 16     18      60        40
    clinic     0.800   Alder       3 and 16     18      60        40
    daycare    1.150   Birch       46 and 85    86      180       40
    well 1     6.400   Birch       169 and 200  202     300       0
    well 2     5.900   Alder       262 and 274  275     360       20
    reservoir  0.300   Alder       262 and 274  275     360       40
    tower      0.450   Alder       446 and 457  459     480       50

    Reruns: 2
    sample     minute  deadline  from   to     why
    well 2     263     360       Birch  Alder  failed control
    reservoir  263     360       Birch  Alder  failed control

    Collect again: 1
    sample  minute  deadline  ml left  why
    farm    400     400       50       not here by the deadline

    Failed controls: 2
    instrument  last passed  failed at  result  times  passed again  pulled back
    Alder       102          145        12.500  39     262           0
    Birch       242          257        8.500   6      281           2

Alder drifts while it's idle, and a fresh control catches that at minute 145. So "well 1", which has enough for one attempt, goes to Birch. Birch drifts in the middle of a group, and its two samples are rerun once Alder has passed again. The bottle from the farm would come at 420, after its deadline.

## Reading the report
A rerun's `from` and `why` name the attempt that it replaces, and say why that was pulled back. A sample to collect again has the same in parentheses, if its last attempt was pulled back. The reason is `failed control`, `restart`, `controls too far apart` or `report overdue`. The third means that both controls passed, but a pause left them more than `max_gap` apart. If the desk later reads that an overdue attempt ended in one of the first three, it gives both, as in `report overdue, then failed control`.

An overdue offer can be drawn after the rerun that replaced it, so two reruns in a row can both be from A to B.

The run ends as soon as every sample has an outcome, and the report goes by all that the desk has read by then. A failed control that it hasn't read isn't shown, so `report overdue` alone doesn't mean that the instrument is sound.

An offer is unanswered if the desk hasn't read its answer when the run ends, and the desk can't know whether it was drawn. If a sample has any such offers, first attempts included, its `ml left` is a range such as `30 to 40`: what's left if all of them were drawn, and then if none was. A rerun whose own offer is unanswered has `(offer unanswered)` at the end of its `why`, and may never have happened.

`--failed-controls` adds a fourth list, with a row for each series of failed controls on an instrument. Only a passing control ends a series, and a restart doesn't. `failed at` and `result` are those of its first control, and `times` is how many failed. `last passed` and `passed again` are the passing controls on either side, or `none` and `not yet`. `pulled back` is how many samples were drawn in the group that its first control ended.

## A scenario
A scenario is a JSON object, as in [examples/morning.json](examples/morning.json). Times are whole minutes from 0, volumes are whole milliliters, and concentrations have up to three decimal places. No number may be over 1,000,000.

| Field | Meaning |
|-|-|
| `control` | Its `known` concentration, and the `tolerance` on either side within which it passes. Optional: `max_gap`, the most minutes between the two controls around a result (no limit). It must be at least two measurements and two `max_delay`s on every instrument. |
| `samples` | Each has a `name`, its `ml`, a `deadline`, and the true `level` in the water. Optional: the minute that it `arrives` (0). |
| `instruments` | Each has a `name`, the `minutes` that a sample or a control takes, the `ml` that an attempt takes, and its largest `group_size`. |
| `network` | Optional: `loss_percent` (0), `duplicate_percent` (0), and the `max_delay` of a message (1). |
| `patience` | Optional: how overdue an instrument's next report may be before its work is pulled back (10). |

A scenario is refused if it has no instrument, an unknown field or a blank name, or if two samples or two instruments have names that look the same. A deadline is for the release at the desk, so the closing control has to reach the desk in or before that minute. A sample that arrives after its deadline is listed at that deadline as `not here by the deadline`, with all its volume.

An instrument may also have lists of faults. Each lasts `from` a minute `until` another, or for good if there's no `until`.

| Fault | Meaning |
|-|-|
| `drifts` | A `bias` is added to all that it measures. Controls can't catch one that's within the tolerance, or that comes and goes between two of them. |
| `power_cuts` | It stops, loses what it has drawn, and restarts afterward. Its log survives. |
| `outages` | It keeps working, but its messages are lost, both ways. |
| `pauses` | It does nothing, and messages that reach it are lost. Then it carries on with its group, with no restart. |

A measurement that's under way ends one minute later for each paused minute, and has the drift of the minute in which it really ends. Where pauses overlap, each minute counts once. The desk just hears nothing, so a long pause can lead to `report overdue`. A power cut during a pause still loses the group, and the restart comes in the first minute when the instrument has power and isn't paused.

If a lab has both pauses and a `max_gap`, a smaller `group_size` leaves room for the pauses (rule 9 of NOTES.md). Take 100 samples of 50 ml that are due in a day, a `max_gap` of 45, and two instruments that take 3 minutes and 10 ml, and pause for 2 minutes in every 30. With groups of up to 20, reruns drain 53 of the samples. With groups of 12, all 100 are released.

## How the nodes work
- **An instrument** (src/instruments.stet) writes each control, draw, reading and restart in a numbered log, and repeats entries until the desk acknowledges them. It asks for work only after a passing control. From an offer, it forms a group of the samples that it can still finish, within any `max_gap` (src/groups.stet). If it stands idle until not even one would fit, it starts a fresh control.
- **The desk** (src/desk.stet) reads each log strictly in order (src/journal.stet), and follows it for the samples that are out at that instrument (src/stations.stet). A passing control releases the group before it. A failed control, a restart, a control that comes after `max_gap` or an overdue report pulls that group back, to be offered elsewhere by deadline. It looks at a sample only from the minute that it arrives, or from its deadline if that's sooner (src/intake.stet).
- **An offer** names the log entry that has to answer it (src/messages.stet), so a repeated or stale one draws nothing. The desk subtracts the volume when it offers a sample, and gives it back only if that entry shows no draw.

src/simulation.stet runs them, and plays the world around them, so no node sees the faults (src/faults.stet) or the true levels. The list of failed controls is made at the end, from as much of each log as the desk has read (src/failures.stet).

## What's proved
The numbers are those of the rules in NOTES.md. The proofs hold for every scenario and seed, in runs that finish. They stop at the desk's records and the instruments' logs, before anything is printed.

1. **Results.** A released result is that sample's reading in one instrument's own log, between two passing controls, with no missing entry, restart or failed control between them. When the desk reads a passing control that's within any `max_gap`, it releases each sample of that group that has no outcome and isn't past its deadline.
2. **Volumes.** What's left of a sample is the scenario's volume less that instrument's milliliters for each attempt, and is never negative. Every draw in an instrument's log is charged once, even if the desk never hears of it. Volume comes back only when the desk reads that an offered sample wasn't drawn.
3. **Pulling back.** The desk reads each log as far as the first entry that hasn't arrived. It pulls a group back when it reads that the group ended in a failed control, a restart, or a passing control that came after `max_gap`. It also pulls back all that's out at an overdue instrument, and nothing else.
4. **Offers.**
   - Every offer is in deadline order. A new one has time for the whole group, its control and both messages, and passes over no more urgent sample that this instrument could take. A repeat of an unanswered offer isn't judged again.
   - An instrument that says it's ready gets an offer, unless it already has one, the desk is missing some of its log, or no waiting sample could go to it and fit in `max_gap`.
   - A sample is rerun only once its earlier attempts are pulled back, and never on the instrument that drew from it last, by the minutes in the logs that the desk has read.
   - An instrument draws only what it's offered and can still finish, and only if its last control passed, with no restart since.
5. **Outcomes.** Each of the scenario's samples is released or given up by its deadline, and no later minute changes that.
6. **Giving up.** A sample is given up before its deadline only if no attempt is open, and every instrument but the one that drew from it last lacks the time or the volume.
7. **Reasons.** If the desk has read that an attempt ended in a failed control, a restart or controls too far apart, its reason says which, even if it was overdue first. It never names one of those otherwise.
8. **What's in the bottle.** An attempt whose offer was answered was really drawn, by the instrument's own log. What's left after all the draws in the logs is within the sample's range, whose ends differ by just the milliliters of its unanswered offers.
9. **The gap.** No result rests on controls that are more than `max_gap` apart, whatever the pauses. A group is offered and drawn only if it has time to close within `max_gap`, and an instrument says that it's ready only while one sample still fits.
10. **Arrivals.** No sample is offered or drawn before it arrives. One that arrives after its deadline is given up at that deadline as not here, with nothing taken from it. No other is given up as not here, or before it arrives.
11. **Pauses.** An instrument logs nothing in a paused minute. It logs a restart only after a power cut, and only a drift can fail a control. That goes by the scenario's own faults, however they overlap or are ordered. That it keeps its group through a pause, and finishes one minute later for each paused minute, is only tested.
12. **Ties.** If the desk clears several results for a sample in one minute, the one that it releases is from the instrument that comes first in the input. That the seed never changes the report on a sound network is only tested.

Time (4, 6 and 9) is judged as if each message took `max_delay`, and there were no pause or other fault. So a group that had time can still end too late, and a sample can be given up that quicker messages would have saved.

For the list of failed controls, it's proved that an instrument's `times` add up to the failed controls in the log that they're counted from, and that each `failed at` and `result` are those of a control that failed.

The main claims are on `run` in src/simulation.stet, and on `Desk` and `Desk.step` in src/desk.stet. Their words are defined in src/simulation_terms.stet, src/bookkeeping.stet, src/desk_terms.stet and src/samples.stet, and those for faults in src/scenario.stet.

## What's checked at run time
The desk stops the program if a log draws a sample that wasn't offered, closes a group that no passing control opened, or would release a group without one reading for each sample drawn. The proofs of rules 1 to 3 rely on those checks. Ranges, and the desk's other assumptions about its own records, are checked as it runs too. That none of these checks fails, and that every run ends, is only tested.

## What's only tested
- That the logs say what happened in the lab: a power cut is logged as a restart, a sample's reading is its true level plus any drift, and measurements take as long as they should.
- That an instrument stops in a power cut, that an outage loses its messages, that a paused one sends and hears nothing, and that only a pause leaves a group's controls too far apart.
- That entries and offers get through and are acknowledged, so that samples do get released when there's time and volume.
- The minute from which an instrument's report is due, how full a group is, how ties between offers are broken, that a hopeless sample is given up at once, and which reason is given when several stop a sample.
- The minute in which an idle instrument starts a fresh control.
- Where a series of failed controls begins and ends, its other columns, and that the list stops where the desk's reading did.
- The network's losses and delays, the reading and refusing of scenarios, and the four printed lists, with their reasons, ranges and marks, and which attempt a row names.

src/audit.tests runs generated labs with every kind of fault, with and without arrivals, `max_gap` and pauses, and labs in which an overdue offer or report races with its rerun. It checks the twelve rules against the scenario and the instruments' own logs, minute by minute and at the end, and reads back every printed row.

A month in which 10,000 samples arrive one by one, on ten instruments, takes about 0.1 seconds, or about 2 if thousands are left waiting beside idle instruments (test/month.sh). If they're all there at once, 10,000 take about 0.2 seconds (test/limits.sh), and 100,000 take about 12. A backlog of tens of thousands of samples that lasts for months takes minutes to simulate. Waiting a million minutes for a deadline adds about a second, even with 20,000 samples (test/waiting.sh). A year with hourly faults on ten instruments takes about a second, and the time grows in step with the days, even if the faults overlap or are out of order (test/year.sh). It takes longer if a huge `patience` keeps a very large offer repeating, or if a sample is large enough to be rerun thousands of times: ten that are each rerun every hour for a year take about 11 seconds. Every control stays in its log, so a million minutes on ten instruments with a `max_gap` of 4 take about 260 MB.
