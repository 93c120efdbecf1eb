// Sampling plans: how many pieces to examine, and how many of them may be bad.
import json { Json }
import ./defects { Counts, Positive, Severity }

// The acceptance and rejection numbers for one severity, which printed tables call Ac and Re.
// Up to `accept` bad pieces pass, `reject` or more fail, and a number in between does neither.
pub data Limit { accept: Size, reject: Size } where accept < reject, "accept must be below reject"

pub Limit is Json

// One sample. Its limits apply to the bad pieces in it and in any earlier sample, added together.
pub data Stage { size: Positive, critical: Limit, major: Limit, minor: Limit }

pub Stage is Json

pub fn Stage.limit(self, severity: Severity) -> Limit {
  match severity {
    :critical => @critical
    :major => @major
    :minor => @minor
  }
}

pub fn Stage.accepts(self, bad: Counts) -> Bool {
  claim result == every severity: Severity { bad.of(severity) <= @limit(severity).accept }

  bad.critical <= @critical.accept and bad.major <= @major.accept and bad.minor <= @minor.accept
}

pub fn Stage.rejects(self, bad: Counts) -> Bool {
  claim result == any severity: Severity { bad.of(severity) >= @limit(severity).reject }

  bad.critical >= @critical.reject or bad.major >= @major.reject or bad.minor >= @minor.reject
}

// A plan with no second stage takes a single sample.
pub data Plan { first: Stage, second: Stage? = none }
  where if second is some(later) { never_falls(first, later) },
    "the second sample's limits count both samples, so they can't be below the first's"

pub Plan is Json

fn never_falls(first: Stage, second: Stage) -> Bool {
  Severity.all.all(severity => {
    before = first.limit(severity)
    after = second.limit(severity)
    before.accept <= after.accept and before.reject <= after.reject
  })
}

// The stage that decides whatever the first sample leaves open.
pub fn Plan.last(self) -> Stage {
  claim if @second is some(second) { result == second } else { result == @first }

  @second else @first
}

// Returns true if a batch can end between an acceptance and a rejection number.
pub fn Plan.leaves_a_gap(self) -> Bool {
  claim result == any severity: Severity {
    @last().limit(severity).reject > @last().limit(severity).accept + 1
  }

  last = @last()
  Severity.all.any(severity => last.limit(severity).accept + 1 < last.limit(severity).reject)
}

pub fn Plan.first_size(self, batch_size: Positive) -> Positive { min(@first.size, batch_size) }

// This is 0 if the plan has no second sample, or if the first one took the whole batch.
pub fn Plan.second_size(self, batch_size: Positive) -> Size {
  claim @first_size(batch_size) + result == min(@first.size + (@second?.size else 0), batch_size)

  second = @second else return 0
  min(second.size, batch_size - @first_size(batch_size))
}
