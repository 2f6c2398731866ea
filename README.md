# Reruns after failed controls

A simulation of a drinking water lab. Instruments measure samples in groups, with a known control before and after each group, and report to a desk over an unreliable network. The desk releases the results that two passing controls vouch for, and sends doubtful samples to another instrument. The command lists the released results, the reruns, and the samples that must be collected again.

    stet build
    tmp/main examples/morning.json
    tmp/main examples/morning.json --seed 7

The first run prints [examples/morning.txt](examples/morning.txt). The seed chooses which messages are lost, repeated and delayed, and the same seed gives the same run. Give `-` as the file to read standard input. The exit code is 0 for a finished run, even if samples must be collected again, 1 for a mistake in the scenario, 2 for a wrong command line or a file that can't be read, and 3 if the output was lost.

## A scenario
A scenario is a JSON object, as in [examples/morning.json](examples/morning.json). Times are whole minutes from 0, volumes are whole milliliters, and concentrations have up to three decimal places. No number may be over 1,000,000.

| Field | Meaning |
|-|-|
| `control` | Its `known` concentration, and the `tolerance` on either side within which it passes. |
| `samples` | Each has a `name`, its `ml`, a `deadline`, and the true `level` in the water. |
| `instruments` | Each has a `name`, the `minutes` that a sample or a control takes, the `ml` that an attempt takes, and its largest `group_size`. |
| `network` | Optional: `loss_percent` (0), `duplicate_percent` (0), and the `max_delay` of a message (1). |
| `patience` | Optional: how overdue an instrument's next report may be before its work is pulled back (10). |

An instrument may also have lists of faults. Each lasts `from` a minute `until` another, or for good if there's no `until`.

| Fault | Meaning |
|-|-|
| `drifts` | A `bias` is added to all that it measures. Controls can't catch one that's within the tolerance, or that comes and goes between two of them. |
| `power_cuts` | It stops, loses what it has drawn, and restarts afterward. Its log survives. |
| `outages` | It keeps working, but its messages are lost, both ways. |

## How the nodes work
- **An instrument** (src/instruments.stet) writes each control, draw, reading and restart in a numbered log, and repeats entries until the desk acknowledges them. It asks for work only after a passing control. From an offer, it forms a group of the samples that it can still finish (src/groups.stet).
- **The desk** (src/desk.stet) reads each log strictly in order (src/journal.stet). A passing control releases the group before it. A failed control, a restart or a long silence pulls that group back, to be offered elsewhere by deadline.
- **An offer** names the log entry that has to answer it (src/messages.stet), so a repeated or stale one draws nothing. The desk subtracts the volume when it offers a sample, and gives it back only if that entry shows no draw.

src/simulation.stet runs them, and is the only part that sees the faults and the true levels.

## What's proved
- A released result is that sample's reading from a stretch of log that opens and closes with a passing control, is all from one instrument, and has no missing number, restart or failed control. It's released by the deadline.
- In the desk's records, a sample's volume is what was collected less each attempt's milliliters, and is never negative. An instrument answers an offer at most once.
- Pulling back an instrument's group puts all of its samples in doubt, and touches no other sample.
- The samples chosen for an offer have enough volume, aren't going straight back to the instrument that drew from them, and have time for the whole group, its control and both messages. One that the instrument could take is left out only for others that are at least as urgent.
- After each of the desk's minutes, every sample that's due has an outcome, and no operation on a sample's record changes its outcome. A sample is given up before its deadline only if no attempt is open and no other instrument has the time and the volume that it needs.

## What's only tested
How the parts fit together is only tested: that the logs and the desk's volumes match what happened in the lab, that the group which is pulled back is the work since the last good control, and that samples do get released when there's time and volume. src/audit.tests checks those on generated labs with every kind of fault. The network, the reading of scenarios and the printed report are tested too.

Ranges, and the desk's assumptions about its own records, are checked at run time. 10,000 samples on ten instruments take about 0.2 seconds, and 100,000 take about 15.
