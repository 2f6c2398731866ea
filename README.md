# Reruns after failed controls

A simulation of a drinking water lab. Instruments measure samples in groups, with a known control before and after each group, and report to a desk over an unreliable network. The desk releases the results that two passing controls vouch for, and sends doubtful samples to another instrument. The command lists the released results, the reruns, and the samples that must be collected again.

    stet build
    tmp/main examples/morning.json
    tmp/main examples/morning.json --seed 7

The first run prints [examples/morning.txt](examples/morning.txt). The seed chooses which messages are lost, repeated and delayed, and the same seed gives the same run. Give `-` as the file to read standard input. The exit code is 0 for a finished run, even if samples must be collected again, 1 for a mistake in the scenario, 2 for a wrong command line or a file that can't be read, and 3 if the output was lost.

## Reading the report
A rerun's `why` says why the attempt before it was pulled back, and a sample to collect again has the same in parentheses if its last attempt was pulled back. The reason is `failed control`, `restart` or `report overdue`. If the desk later reads that an overdue attempt ended in one of the first two, it's `report overdue, then failed control` or `report overdue, then restart`.

The run ends as soon as every sample has an outcome, and the report goes by all that the desk has read by then. A failed control that it hasn't read isn't shown, so `report overdue` alone doesn't mean that the instrument is sound.

An offer is unanswered if the desk hasn't read its answer when the run ends, and the desk can't know whether it was drawn. If a sample has any such offers, first attempts included, its `ml left` is a range such as `30 to 40`: what's left if all of them were drawn, and then if none was. A rerun whose own offer is unanswered has `(offer unanswered)` at the end of its `why`, and may never have happened.

## A scenario
A scenario is a JSON object, as in [examples/morning.json](examples/morning.json). Times are whole minutes from 0, volumes are whole milliliters, and concentrations have up to three decimal places. No number may be over 1,000,000.

| Field | Meaning |
|-|-|
| `control` | Its `known` concentration, and the `tolerance` on either side within which it passes. |
| `samples` | Each has a `name`, its `ml`, a `deadline`, and the true `level` in the water. |
| `instruments` | Each has a `name`, the `minutes` that a sample or a control takes, the `ml` that an attempt takes, and its largest `group_size`. |
| `network` | Optional: `loss_percent` (0), `duplicate_percent` (0), and the `max_delay` of a message (1). |
| `patience` | Optional: how overdue an instrument's next report may be before its work is pulled back (10). |

An instrument may also have lists of faults. Each lasts `from` a minute `until` another, or for good if there's no `until`.

| Fault | Meaning |
|-|-|
| `drifts` | A `bias` is added to all that it measures. Controls can't catch one that's within the tolerance, or that comes and goes between two of them. |
| `power_cuts` | It stops, loses what it has drawn, and restarts afterward. Its log survives. |
| `outages` | It keeps working, but its messages are lost, both ways. |

## How the nodes work
- **An instrument** (src/instruments.stet) writes each control, draw, reading and restart in a numbered log, and repeats entries until the desk acknowledges them. It asks for work only after a passing control. From an offer, it forms a group of the samples that it can still finish (src/groups.stet).
- **The desk** (src/desk.stet) reads each log strictly in order (src/journal.stet), and follows it for the samples that are out at that instrument (src/stations.stet). A passing control releases the group before it. A failed control, a restart or a long silence pulls that group back, to be offered elsewhere by deadline.
- **An offer** names the log entry that has to answer it (src/messages.stet), so a repeated or stale one draws nothing. The desk subtracts the volume when it offers a sample, and gives it back only if that entry shows no draw.

src/simulation.stet runs them, and is the only part that sees the faults and the true levels.

## What's proved
The numbers are those of the rules in NOTES.md. The proofs hold for every scenario and seed, in runs that finish. They stop at the desk's records and the instruments' logs, before anything is printed.

1. **Results.** A released result is that sample's reading from a stretch of one instrument's own log. The stretch opens and closes with a measurement that passes the scenario's control, and has no missing number, restart or failed control. When the desk reads a passing control, it releases each sample of that group that has no outcome and isn't past its deadline.
2. **Volumes.** What's left of a sample is the scenario's volume less that instrument's milliliters for each attempt, and is never negative. Every draw in an instrument's log is charged once, even if the desk never hears of it. Volume comes back only when the desk reads the answer to an offer, and that shows no draw from the sample.
3. **Pulling back.** The desk reads each log as far as the first entry that hasn't arrived. In what it has read, a draw is pulled back if the first control or restart after it is a failed control or a restart. The only other attempts that are pulled back are those that were open on an overdue instrument, and all of those are.
4. **Offers.** Every offer that the desk sends is in deadline order. A new one has time for the whole group, its control and both messages, and leaves no more urgent sample waiting that this instrument could take. A repeat of an unanswered offer isn't judged again. An instrument that says it's ready is left idle only if the desk is still missing some of its log, it already has an offer, or no sample could go to it. A sample is rerun only once its earlier attempts are pulled back, and returns to an instrument only after another has drawn from it. An instrument draws only what it's offered and can still finish, and only if its last control passed, with no restart since.
5. **Outcomes.** Each of the scenario's samples is released or given up by its deadline, and no later minute changes that.
6. **Giving up.** A sample is given up before its deadline only if no attempt is open, and every instrument but the one that had it last lacks the time or the volume.
7. **Reasons.** The reason on record for an attempt names a failed control or a restart just if that's the first control or restart after its draw, in as much of the log as the desk has read. That holds whether or not it was overdue first, and whatever became of the sample.
8. **What's in the bottle.** An attempt whose offer was answered was really drawn, by the instrument's own log. What's left after the draws that the logs show is between the two ends of the sample's range, which differ by just the milliliters of its unanswered offers.

The main claims are on `run` in src/simulation.stet, and on `Desk` and `Desk.step` in src/desk.stet. Their words are defined in src/bookkeeping.stet and src/desk_terms.stet.

## What's checked at run time
The desk stops the program if a log draws a sample that wasn't offered, closes a group that no passing control opened, or doesn't have one reading for each sample drawn. The proofs of rules 1 to 3 rely on those checks. Ranges, and the desk's other assumptions about its own records, are checked as it runs too. That none of these checks fails, and that every run ends, is only tested.

## What's only tested
- That the logs say what happened in the lab: a power cut is logged as a restart, a reading is the true level plus any drift, and measurements take as long as they should.
- That entries and offers get through and are acknowledged, so that samples do get released when there's time and volume.
- The minute that an instrument's silence is counted from, how full a group is, how ties are broken, that a hopeless sample is given up at once, and which reason is given when several stop a sample.
- The network's losses and delays, the reading of scenarios, and the three printed lists, with their reasons, ranges and marks.

src/audit.tests runs generated labs with every kind of fault. It checks the eight rules against the scenario and the instruments' own logs, minute by minute and at the end, and reads back every printed row.

10,000 samples on ten instruments take about 0.2 seconds, and 100,000 take about 15. Waiting a million minutes for a deadline adds about a second, even with 20,000 samples (test/waiting.sh). It takes longer with thousands of faults, or if a huge `patience` keeps a very large offer repeating.
