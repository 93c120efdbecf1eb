// Classifies the pieces in a sample by the defects that were found on them.
import json { Json }

pub table Severity | rank: Int {
  minor            | 1
  major            | 2
  critical         | 3
}

// The code and its claims both find a piece's worst defect by rank.
claim Severity.minor.rank < Severity.major.rank < Severity.critical.rank

pub Severity is Json

// The company's severity for each defect, by the defect's name.
pub type Catalog = Map<Text, Severity>

pub type Positive = Size where it >= 1

// One defect on one piece. The pieces of each sample are numbered from 1.
pub data Finding { piece: Positive, defect: Text }

pub Finding is Json

// Numbers of bad pieces, by their worst severity.
pub data Counts { critical: Size = 0, major: Size = 0, minor: Size = 0 }

pub fn Counts.of(self, severity: Severity) -> Size {
  match severity {
    :critical => @critical
    :major => @major
    :minor => @minor
  }
}

pub fn Counts.total(self) -> Int { @critical + @major + @minor }

pub fn Counts.is_at_most(self, other: Counts) -> Bool {
  @critical <= other.critical and @major <= other.major and @minor <= other.minor
}

// Counts with no limits, for claims, which can add to them and take from them freely.
pub spec data Tally { critical: Int = 0, major: Int = 0, minor: Int = 0 }

pub spec fn Counts.tally(self) -> Tally {
  Tally { critical: @critical, major: @major, minor: @minor }
}

pub spec fn Tally.plus(self, other: Tally) -> Tally {
  Tally {
    critical: @critical + other.critical,
    major: @major + other.major,
    minor: @minor + other.minor,
  }
}

pub spec fn Tally.minus(self, other: Tally) -> Tally {
  Tally {
    critical: @critical - other.critical,
    major: @major - other.major,
    minor: @minor - other.minor,
  }
}

pub spec fn Tally.total(self) -> Int { @critical + @major + @minor }

pub spec fn Tally.is_at_most(self, other: Tally) -> Bool {
  @critical <= other.critical and @major <= other.major and @minor <= other.minor
}

// How many pieces were examined, and how many of them were bad.
pub data Sample { size: Positive, bad: Counts } where bad.total() <= size

pub type FindingError = unknown_defect(Text) | no_such_piece(piece: Int, sample_size: Int)

pub FindingError is Shown {
  fn text(self) -> Text {
    match self {
      :unknown_defect(name) => "the policy gives no severity for the defect {json.quote(name)}"
      :no_such_piece(piece, size) => "there's no piece {piece} in a sample of {size}"
    }
  }
}

// The rank of a piece's worst defect, or 0 if it has none.
spec fn worst_rank(catalog: Catalog, findings: [Finding], piece: Int) -> Int {
  claim every finding in findings {
    if finding.piece == piece { rank_of(catalog, finding) <= result }
  }

  claim result == 0 or any finding in findings {
    finding.piece == piece and rank_of(catalog, finding) == result
  }

  last = findings.last() else return 0
  earlier = worst_rank(catalog, findings[..findings.size - 1], piece)
  if last.piece == piece { max(earlier, rank_of(catalog, last)) } else { earlier }
}

spec fn rank_of(catalog: Catalog, finding: Finding) -> Int {
  catalog.get(finding.defect)?.rank else 0
}

// How many of a sample's pieces have a worst defect of this severity.
spec fn pieces_at(catalog: Catalog, size: Int, findings: [Finding], severity: Severity) -> Int {
  range_list(1, size + 1).count(piece => worst_rank(catalog, findings, piece) == severity.rank)
}

// A sample's bad pieces, each counted once, at its worst severity.
pub spec fn tally_of(catalog: Catalog, size: Int, findings: [Finding]) -> Tally {
  Tally {
    critical: pieces_at(catalog, size, findings, :critical),
    major: pieces_at(catalog, size, findings, :major),
    minor: pieces_at(catalog, size, findings, :minor),
  }
}

// Classifies a sample of `size` pieces. Those that no finding mentions are good.
pub fn classify(catalog: Catalog, size: Positive, findings: [Finding]) -> Sample {
  claim never panics
  claim fails == findings.any(finding => finding.piece > size or not catalog.has(finding.defect))
  claim if succeeds { result.size == size }
  claim if succeeds {
    every severity: Severity {
      result.bad.of(severity) == pieces_at(catalog, size, findings, severity)
    }
  }

  claim if succeeds { result.bad.tally() == tally_of(catalog, size, findings) }

  var worst_by_piece = Map<Int, Severity>()
  for at, finding in findings {
    invariant every piece: Int {
      (worst_by_piece.get(piece)?.rank else 0) == worst_rank(catalog, findings[..at], piece)
    }

    invariant every kind: Severity {
      worst_by_piece.values().count(worst => worst == kind)
        == pieces_at(catalog, size, findings[..at], kind)
    }

    if finding.piece > size { fail FindingError.no_such_piece(finding.piece, size) }
    severity = catalog.get(finding.defect) else fail FindingError.unknown_defect(finding.defect)
    proof one_more_finding(catalog, size, findings[..at], findings[..at + 1], finding)
    if worst_by_piece.get(finding.piece) is some(worst) and worst.rank >= severity.rank { continue }
    worst_by_piece[finding.piece] = severity
  }

  proof pigeonhole_in_range(worst_by_piece.keys(), piece => piece, 1, size + 1)
  severities = worst_by_piece.values()
  bad = Counts {
    critical: severities.count(worst => worst == :critical),
    major: severities.count(worst => worst == :major),
    minor: severities.count(worst => worst == :minor),
  }

  Sample { size, bad }
}

// One more finding can only move its own piece from one count to another.
proof fn one_more_finding(
  catalog: Catalog,
  size: Int,
  before: [Finding],
  after: [Finding],
  extra: Finding,
) {
  require after == before + [extra], extra.piece <= size

  claim every severity: Severity {
    pieces_at(catalog, size, after, severity)
        - Int(worst_rank(catalog, after, extra.piece) == severity.rank)
      == pieces_at(catalog, size, before, severity)
        - Int(worst_rank(catalog, before, extra.piece) == severity.rank)
  } by {
    count_differs_at(
      range_list(1, size + 1),
      extra.piece - 1,
      piece => worst_rank(catalog, after, piece) == severity.rank,
      piece => worst_rank(catalog, before, piece) == severity.rank,
    )
  }
}

// A defect on a piece that was thought good adds one bad piece, and lowers no severity's count.
pub proof fn another_bad_piece_adds_one(
  catalog: Catalog,
  size: Positive,
  before: [Finding],
  after: [Finding],
  extra: Finding,
) {
  require after == before + [extra]
  require every finding in after { finding.piece <= size and catalog.has(finding.defect) }
  require every finding in before { finding.piece != extra.piece }

  claim classify(catalog, size, before).bad.is_at_most(classify(catalog, size, after).bad)
  claim classify(catalog, size, after).bad.total()
    == classify(catalog, size, before).bad.total() + 1

  one_more_finding(catalog, size, before, after, extra)
}

// `after` has the findings of `before`, in any order, and any others are on pieces thought good.
pub spec fn adds_bad_pieces(before: [Finding], after: [Finding]) -> Bool {
  (every finding in before { after.has(finding) }) and every finding in after {
    before.has(finding) or every earlier in before { earlier.piece != finding.piece }
  }
}

// However many such pieces there are, and wherever they're written down, they lower no count.
pub proof fn more_bad_pieces_lower_no_count(
  catalog: Catalog,
  size: Int,
  before: [Finding],
  after: [Finding],
) {
  require adds_bad_pieces(before, after)

  claim tally_of(catalog, size, before).is_at_most(tally_of(catalog, size, after))

  prove every piece in 1..size + 1 {
    worst_rank(catalog, before, piece) == 0
      or worst_rank(catalog, before, piece) == worst_rank(catalog, after, piece)
  }
}
