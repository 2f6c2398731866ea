# Notes

## Rules that must always hold
1. No result is released unless it was measured between two passing controls on the same instrument, with no missing entry and no restart between them.
2. Every attempt takes its whole milliliters from the sample, once, and no sample gives more than it has.
3. A failed control pulls back all the work since the last good one on that instrument, and nothing else.
4. Reruns are offered in deadline order, and only to an instrument that can finish in time. No sample is offered to the one that drew from it last, as far as the desk has read.
5. By its deadline, every sample is either released or listed to be collected again, and that answer never changes.
6. Nobody is sent to collect a sample again before its deadline while an attempt is open, or any instrument but the one that drew from it last could take it in time.
7. Wherever the report says why an attempt was pulled back, it names the failed control or restart that ended that attempt, if the desk has read it, and never one that didn't.
8. What's really in a bottle when the run ends is the number printed, or lies within the range printed. A rerun that's listed without "(offer unanswered)" was really drawn.
9. No result is released between controls that are more than `max_gap` apart, and no sample is drawn for a group that wouldn't fit.
10. No sample is offered or drawn before it arrives. Nor is it given up, unless its deadline comes first.
11. A pause is never reported as a restart or a failed control, and the instrument keeps what it has drawn and finishes its group. Paused minutes count toward `max_gap`, so by rule 9 a group that's stretched past it is pulled back and rerun like any other, which draws from its samples again.
12. Of the results that the desk clears for a sample in one minute, the one released is from the instrument that comes first in the input. With no loss and a `max_delay` of 1, the seed never changes the report.

## Other rules
- All nodes share one clock. The desk never fails, and instruments don't lie in their logs. If a log ever drew what wasn't offered or skipped a reading, the program would stop.
- An instrument draws from every sample of a group as the group begins, so a restart costs all of them an attempt, measured or not. Controls cost time, but no sample's volume.
- After a failed control or a restart, an instrument repeats the control until one passes.
- The control that closes one group opens the next. Without `max_gap`, that's so however long the instrument stands idle between them.
- With `max_gap`, an idle instrument starts a fresh control in the first minute when one sample and a closing control would no longer fit, and is busy from that minute. That control hands back any offer that's still out. If it fails, it pulls nothing back and is no sample's reason.
- A group is cut to what fits in `max_gap`, keeping the most urgent samples. The desk allows `max_delay` for the offer, and offers nothing if not even one sample fits.
- Whether a group fits in `max_gap` is judged as it's drawn, when nobody knows of a pause. If its closing control passes too late, the whole group is pulled back as the desk reads that control, which still opens the next group. If that control fails, the reason is `failed control`.
- A fresh control that falls due in a pause starts in the first minute after it, before any offer is taken. However late it is, it pulls nothing back.
- Giving up goes by time and volume alone, so a sample can run out of time while it waits for a fresh control.
- No instrument waits for a sample that's still to come, however urgent. From the minute it arrives, it's in the queue like any other.
- A sample that arrives after its deadline is listed at its deadline as `not here by the deadline`, with all its volume. One that arrives in that very minute is here, and is given up for time or volume.
- A rerun never goes straight back to the instrument that drew from it last, even once that instrument passes a control again, and even if the others never answer. It may go back once the desk has read of a later draw by another. So a lab with one instrument reruns nothing.
- The deadline is for the release at the desk: the closing control has to reach it in or before that minute.
- Reruns and first attempts share one queue by deadline, with ties in the order of the input. That holds under overload too, so the most urgent sample that can be met goes next, even alone.
- "In time" allows `max_delay` for the offer and again for the report, and nothing for lost messages. A group is filled as far as its most urgent sample and `max_gap` allow, with no time to spare, so one failed control or lost message can cost that sample its deadline.
- Order and time are judged when an offer is first made. It's then repeated until it's answered, and doesn't make way for a more urgent rerun or arrival. If time has run short, the instrument draws only what it can still finish, and what still fits in `max_gap`.
- Of the instruments that are ready in the same minute, the fastest is offered the most urgent samples, with ties in the order of the input.
- An instrument's next entry is due one measurement and two `max_delay`s after its last one, or after the offer. `patience` counts from then.
- An instrument repeats only its 16 oldest unacknowledged entries each minute, and gets no work until the desk has its whole log. Catching up on 1,400 entries takes about three hours with a `max_delay` of 1, and about nine with 5.
- Work that's pulled back for silence stays pulled back when its instrument reports again, but a late report can still release it. The first result to be cleared stands, and a rerun that was already drawn still costs its volume.
- The desk charges an offer until it's answered, so it judges whether there's enough for a rerun by the lower end of the range. An offer that was handed back undrawn costs nothing and isn't listed.
- Results and samples to collect again are listed in the order of the input, and reruns by minute and then by deadline.
- Series of failed controls are listed by `failed at`, and then in the order of the input. `pulled back` counts a sample that already had an outcome, and is 0 if a restart ended the group first.
- When `max_gap` is too short, the refusal names the first instrument that it's too short for.
- A scenario needs at least one instrument. It's refused if it has an unknown field or a blank name, or if two samples or two instruments share a name. Names are compared as the report prints them, ignoring extra or unusual spaces, invisible marks and how an accent was typed. Case counts, and so does a letter's alphabet.
- A tab or a line break in a name is printed as U+FFFD, and compared as that. A name of nothing but white space is blank even so.
