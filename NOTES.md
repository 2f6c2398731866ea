# Notes

## Rules that must always hold
1. No result is released unless it was measured between two passing controls on the same instrument, with no missing entry and no restart between them.
2. Every attempt takes its whole milliliters from the sample, once, and no sample gives more than it has.
3. A failed control pulls back all the work since the last good one on that instrument, and nothing else.
4. Reruns are offered in deadline order, and only to an instrument that can finish in time. A sample never goes straight back to the instrument that had it last, even once that one passes a control again, and even if the others never answer. That's the one that drew from it latest, by the logs that the desk has read, and of two draws in one minute, the later offer's counts.
5. By its deadline, every sample is either released or listed to be collected again, and that answer never changes.
6. Nobody is sent to collect a sample again before its deadline while an attempt is open, or while any instrument that rule 4 allows has the time and the volume for it.
7. Wherever the report says why an attempt was pulled back, it names the failed control or restart that ended that attempt, if the desk has read it, and never one that didn't.
8. What's really in a bottle when the run ends is the number printed, or lies within the range printed. A rerun that's listed without "(offer unanswered)" was really drawn.
9. No result is released between controls that are more than `max_gap` apart, and no sample is drawn for a group that wouldn't fit. Paused minutes count, so a group that a pause stretches past it is pulled back and rerun like any other, which draws from its samples again.
10. No sample is offered or drawn before it arrives. Nor is it given up, unless its deadline comes first.
11. A pause is never reported as a restart or a failed control, and the instrument keeps what it has drawn and finishes its group.
12. Of the results that the desk clears for a sample in one minute, the one released is from the instrument that comes first in the input. With no loss and a `max_delay` of 1, the seed never changes the report.

## Other rules

### Controls and groups
- All nodes share one clock. The desk never fails, and instruments don't lie in their logs.
- An instrument draws from every sample of a group as the group begins, so a restart costs all of them an attempt, measured or not. Controls cost time, but no sample's volume.
- After a failed control or a restart, an instrument repeats the control until one passes.
- The passing control that closes one group opens the next, even if it came too late for its own. A control that's both late and failed is given as `failed control`.
- Only `max_gap` makes an idle instrument start a fresh control. It does so in its first working minute when one sample and a closing control would no longer fit, and takes no offer from that minute. That control hands back any offer that's still out. Even if it's late or fails, it pulls nothing back and is no sample's reason.

### Offers
- Reruns and first attempts share one queue by deadline, with ties in the order of the input. The most urgent sample that's here and can be met goes next, even alone, and no instrument waits for one that's still to come.
- Of the instruments that are ready in the same minute, the fastest is offered the most urgent samples, with ties in the order of the input.
- A group is filled as far as its most urgent sample and `max_gap` allow, with no time to spare, so one failed control or lost message can cost that sample its deadline. Nothing is offered if not even one sample fits.
- Order and time are judged when an offer is first made. It's then repeated until it's answered, and doesn't make way for a more urgent sample. If time has run short, the instrument draws only what it can still finish within the deadlines and `max_gap`.
- The desk charges an offer until it's answered, so it judges whether there's enough for a rerun by the lower end of the range. An offer that was handed back undrawn costs nothing and isn't listed.

### Overdue reports
- An instrument's next entry is due one measurement and two `max_delay`s after its last one, or after the offer. `patience` counts from then.
- Overdue work stays pulled back when its instrument reports again, but a late report can still release it. The first result to be cleared stands, and a rerun that was already drawn still costs its volume.
- An instrument repeats only its 16 oldest unacknowledged entries each minute, and gets no work until the desk has its whole log. Catching up on 1,400 entries takes about three hours with a `max_delay` of 1, and about nine with 5.

### Giving up
- Giving up goes by time and volume alone. So a sample can wait until its deadline, or nearly, for a fresh control or for an instrument that never answers.
- A sample that arrives in the very minute of its deadline is here, and is given up for time or volume.

### The report
- Results and samples to collect again are listed in the order of the input, and reruns by minute and then by deadline. Series of failed controls are listed by `failed at`, and then in the order of the input.
- A rerun names the attempt that was drawn last, of those offered before it, and a sample to collect again names the last drawn of all. In both places, if the latest of those offers is unanswered, it's the one named.
- `pulled back` counts a sample that was already overdue or had an outcome, and is 0 if a restart ended the group first.

### Refusals
- Names are compared as the report prints them, ignoring extra or unusual spaces, invisible marks such as a soft hyphen or U+3164, and how an accent was typed. Case counts, and so does a letter's alphabet. A tab or a line break is printed as U+FFFD, and compared as that.
- A name is blank if it has only white space, or only spaces and invisible marks. Any other sign counts as visible, even U+2800, the blank Braille pattern.
- When `max_gap` is too short, the refusal names the first instrument that it's too short for.
