// What the desk knows of one instrument: its log so far, and the samples that are out there.
import ./entries { Entry }
import ./journal { Journal, Verdict }
import ./lab { Control, InstrumentId, Minute, Positive, SampleId }
import ./samples { Doubt, Sample }

// The work that's out at one instrument.
pub data Group {
  entry_number: Size,
  samples: List<SampleId>,
  moved_at: Minute,  // When it was offered, or the instrument's log last advanced
  is_drawn: Bool = false,
}

pub type Station { pub readonly journal: Journal, pub readonly group: Group? = none }

pub fn Station.new(instrument: InstrumentId, control: Control) -> Station {
  Station { journal: Journal.new(instrument, control) }
}

// Offers these samples as the instrument's next group, at `ml` each.
pub fn Station.begin_group(
  edit self,
  now: Minute,
  take chosen: List<SampleId>,
  ml: Positive,
  edit samples: [Sample],
) {
  for id in chosen {
    // allow(slow-guard): It only loops over one sample's attempts.
    samples[Int(id)].begin_attempt(now, @journal.instrument, @journal.next_number, ml)
  }

  @group = Group { entry_number: @journal.next_number, samples: chosen, moved_at: now }
}

// Acts on the entry that has arrived, and on any later ones that were waiting for it.
pub fn Station.hear(edit self, now: Minute, arrived: Entry, edit samples: [Sample]) {
  @journal.receive(arrived)
  while @journal.read_next() is some((entry, verdict)) {
    if edit @group is some(group) { group.moved_at = now }
    @follow_offer(entry, edit samples)
    @follow_verdict(now, verdict, edit samples)
  }
}

// If this is the entry that an offer named, it shows what was drawn. The rest is handed back.
fn Station.follow_offer(edit self, entry: Entry, edit samples: [Sample]) {
  edit group = @group else return
  if entry.number != group.entry_number { return }
  drawn: Set<SampleId> = if entry.event is :drew(ids) { Set.of(ids) } else { Set() }
  for id in group.samples {
    edit sample = samples[Int(id)]
    if drawn.has(id) {
      sample.confirm_draw(entry.instrument)
    } else {
      sample.hand_back(entry.instrument)
    }
  }

  group.samples.retain(id => drawn.has(id))
  group.is_drawn = true
  if group.samples.is_empty() { @group = none }
}

fn Station.follow_verdict(edit self, now: Minute, take verdict: Verdict, edit samples: [Sample]) {
  match take verdict {
    :undecided => return
    :cleared(bracket) => for cleared in take bracket.readings() {
      samples[Int(cleared.sample)].release(now, cleared)
    }
    :failed_control => @pull_back(:failed_control, edit samples)
    :restart => @pull_back(:restart, edit samples)
  }

  @group = none
}

pub fn Station.pull_back(self, doubt: Doubt, edit samples: [Sample]) {
  // It puts each sample of this instrument's group in doubt, and touches no other.
  claim every index, sample in samples {
    if @group is some(group) and group.samples.has(SampleId(index)) {
      sample.attempts.any(
        attempt => attempt.instrument == @journal.instrument and attempt.doubt is not none
      )
    } else {
      identical(sample, (old samples)[index])
    }
  }

  group = @group else return
  for id in group.samples { samples[Int(id)].pull_back(@journal.instrument, doubt) }
}
