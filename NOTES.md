# Notes

## Open questions about the spec
- **May a rerun go back to the instrument that just had it?** The spec says "elsewhere", so no, even once that instrument passes a control again. It may go back after another instrument has had it. A lab with one instrument therefore reruns nothing.
- **What must happen by the deadline?** Here, the release: the closing control has to reach the desk in or before the deadline's minute.
- **Do reruns go ahead of first attempts?** The spec only orders the reruns. Here both wait in one queue, by deadline, with ties in the order of the input.
- **How old may an opening control be?** The spec sets no age, so the control that closes one group opens the next, however long the instrument stands idle between them.

## Rules that must always hold
1. No result is released unless it was measured between two passing controls on the same instrument, with no missing entry and no restart between them.
2. Every attempt takes its whole milliliters from the sample, once, and no sample gives more than it has.
3. A failed control pulls back all the work since the last good one on that instrument, and nothing else.
4. Reruns are offered in deadline order, to another instrument, and only to one that can finish in time.
5. By its deadline, every sample is either released or listed to be collected again, and that answer never changes.
6. Nobody is sent to collect a sample again while an attempt at it could still succeed.
