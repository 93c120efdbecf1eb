// Everything that the company supplies: defect severities, switching rules and the sampling table.
import json { Json }
import ./defects { Catalog, Positive }
import ./plans { Plan }
import ./switching { Level, Rules }

pub data Policy { defects: Catalog, switching: Rules, table: Table }

pub Policy is Json

pub type Table = List<Row>
  where every i in 0..it.size {
    every j in 0..i { not it[i].overlaps(it[j]) }
  }, "two rows cover the same batch size"

// The plans for batches of `from` to `to` pieces, inclusive. Without `to`, there's no upper end.
pub data Row {
  from: Positive,
  to: Positive? = none,
  reduced: Plan,
  normal: DecisivePlan,
  tightened: DecisivePlan,
} where if to is some(largest) { from <= largest }, "from can't be above to"

pub Row is Json

// Only reduced inspection has a use for a borderline batch. At another level, a gap would let a
// batch through that's over its acceptance number, with no consequence.
pub type DecisivePlan = Plan
  where not it.leaves_a_gap(), "in this plan's last sample, each reject must be accept + 1"

fn Row.covers(self, batch_size: Int) -> Bool {
  @from <= batch_size and if @to is some(largest) { batch_size <= largest } else { true }
}

fn Row.overlaps(self, other: Row) -> Bool { @covers(other.from) or other.covers(@from) }

pub data NoPlan { batch_size: Int }

pub NoPlan is Shown {
  fn text(self) -> Text { "the table has no row for a batch of {@batch_size}" }
}

// Reads a policy from JSON. An unknown field is refused, since a misspelled "second" or "to" would
// otherwise change a plan without anyone noticing.
pub fn Policy.parse(source: [u8]) -> Policy fails json.Error { json.decode_strict<Policy>(source) }

spec fn is_in_range(batch_size: Int, row: Row) -> Bool {
  row.from <= batch_size <= (row.to else batch_size)
}

pub fn Policy.plan_for(self, batch_size: Positive, level: Level) -> Plan fails NoPlan {
  claim succeeds == any row in @table { is_in_range(batch_size, row) }
  claim every row in @table {
    if is_in_range(batch_size, row) {
      succeeds
        and (if level == :reduced { result == row.reduced })
        and (if level == :normal { result == row.normal })
        and (if level == :tightened { result == row.tightened })
    }
  }

  row = @table.first_where(row => row.covers(batch_size)) else fail NoPlan { batch_size }
  match level {
    :reduced => row.reduced
    :normal => row.normal
    :tightened => row.tightened
  }
}
