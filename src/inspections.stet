// The inspection of one batch, from its first sample to its outcome.
import ./defects { Counts, Positive, Sample }
import ./plans { Plan }

// A borderline batch is accepted, though it ended between an acceptance and a rejection number.
// Reduced plans leave such a gap, so that they can send a supplier back to normal inspection.
pub type Outcome = accepted | accepted_borderline | rejected

pub type Verdict = sample(Positive) | decided(Outcome)

pub type Inspection {
  pub readonly plan: Plan,
  pub readonly batch_size: Positive,
  pub readonly examined: Size = 0,  // These two cover all of the samples so far.
  pub readonly bad: Counts = Counts {},
}
  claim @bad.total() <= @examined <= @batch_size
  claim @examined == 0 or @examined == @first_size() or @examined == @planned_size()

pub type SampleError = already_decided | wrong_size(requested: Int, given: Int)

pub SampleError is Shown {
  fn text(self) -> Text {
    match self {
      :already_decided => "the batch was already decided"
      :wrong_size(requested, given) => "the plan asks for a sample of {requested}, not {given}"
    }
  }
}

pub fn Inspection.new(take plan: Plan, batch_size: Positive) -> Inspection {
  claim result.plan == plan and result.batch_size == batch_size and result.examined == 0

  Inspection { plan, batch_size }
}

fn Inspection.first_size(self) -> Positive { @plan.first_size(@batch_size) }

fn Inspection.planned_size(self) -> Int { @first_size() + @plan.second_size(@batch_size) }

// Says what to do next.
pub fn Inspection.verdict(self) -> Verdict {
  // A request is never for more pieces than are left.
  claim if result is :sample(size) { @examined + size <= @batch_size }

  // Nothing is decided unseen.
  claim if @examined == 0 {
    result is :sample(size) and size == min(@plan.first.size, @batch_size)
  }

  // The first sample's own numbers come first. If they leave it open, the second is asked for.
  spec left = @batch_size - @examined
  spec after_first = @examined == min(@plan.first.size, @batch_size)
  spec rejected_early = after_first and @plan.first.rejects(@bad)
  claim if rejected_early { result == :decided(:rejected) }
  claim if after_first and not rejected_early and not @plan.first.accepts(@bad) and left > 0 {
    if @plan.second is some(second) { result is :sample(size) and size == min(second.size, left) }
  }

  // Any other decision goes by the final numbers.
  claim if result is :decided(outcome) and not rejected_early {
    (outcome == :rejected) == @plan.last().rejects(@bad)
      and (outcome == :accepted) == @plan.last().accepts(@bad)
  }

  // Nothing is accepted once it has reached one of the plan's final rejection numbers, and nothing
  // is rejected that's within its first acceptance numbers.
  claim if @plan.last().rejects(@bad) { result == :decided(:rejected) }
  claim if @examined > 0 and @plan.first.accepts(@bad) { result == :decided(:accepted) }

  if @examined == 0 { return :sample(@first_size()) }
  if @examined == @first_size() {
    if @plan.first.rejects(@bad) { return :decided(:rejected) }
    if @plan.first.accepts(@bad) { return :decided(:accepted) }
    if Positive.of(@plan.second_size(@batch_size)) is some(size) { return :sample(size) }
  }

  last = @plan.last()
  if last.rejects(@bad) { return :decided(:rejected) }
  :decided(if last.accepts(@bad) { :accepted } else { :accepted_borderline })
}

// Adds the sample that `verdict` asked for. Any other is refused, and changes nothing.
pub fn Inspection.add(edit self, sample: Sample) fails SampleError {
  claim succeeds == ((old self).verdict() == :sample(sample.size))
  claim if fails { self == old self }
  claim @plan == old @plan and @batch_size == old @batch_size
  claim if succeeds { @examined == old @examined + sample.size }
  claim if succeeds {
    every severity: defects.Severity {
      @bad.of(severity) == (old @bad).of(severity) + sample.bad.of(severity)
    }
  }

  // There's never a third sample.
  claim if succeeds and old @examined > 0 { @verdict() is :decided(_) }

  :sample(requested) = @verdict() else fail SampleError.already_decided
  if sample.size != requested { fail SampleError.wrong_size(requested, sample.size) }
  @examined += sample.size
  @bad = Counts {
    critical: @bad.critical + sample.bad.critical,
    major: @bad.major + sample.bad.major,
    minor: @bad.minor + sample.bad.minor,
  }
}
