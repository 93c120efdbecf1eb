// Classifies the pieces in a sample by the defects that were found on them.
import json { Json }

pub table Severity | rank: Int {
  minor            | 1
  major            | 2
  critical         | 3
}

pub Severity is Json

// The company's severity for each defect, by the defect's name.
pub type Catalog = Map<Text, Severity>

pub type Positive = Size where it >= 1

// One defect on one piece. The pieces of each sample are numbered from 1.
pub data Finding { piece: Positive, defect: Text }

pub Finding is Json

// Numbers of bad pieces, by their worst severity.
pub data Counts { critical: Size = 0, major: Size = 0, minor: Size = 0 }

pub fn Counts.of(self, severity: Severity) -> Size {
  match severity {
    :critical => @critical
    :major => @major
    :minor => @minor
  }
}

pub fn Counts.total(self) -> Int { @critical + @major + @minor }

// How many pieces were examined, and how many of them were bad.
pub data Sample { size: Positive, bad: Counts } where bad.total() <= size

pub type FindingError = unknown_defect(Text) | no_such_piece(piece: Int, sample_size: Int)

pub FindingError is Shown {
  fn text(self) -> Text {
    match self {
      :unknown_defect(name) => "the policy gives no severity for the defect {json.quote(name)}"
      :no_such_piece(piece, size) => "there's no piece {piece} in a sample of {size}"
    }
  }
}

// Classifies a sample of `size` pieces. Those that no finding mentions are good.
pub fn classify(catalog: Catalog, size: Positive, findings: [Finding]) -> Sample {
  claim fails == findings.any(finding => finding.piece > size or not catalog.has(finding.defect))
  claim if succeeds { result.size == size }
  claim if succeeds {
    result.bad == count_pieces(worst_by_piece(catalog, findings))
  }

  if findings.first_where(finding => finding.piece > size) is some(stray) {
    fail FindingError.no_such_piece(stray.piece, size)
  }

  Sample { size, bad: count_pieces(worst_by_piece(catalog, findings)) }
}

// Returns one entry for each bad piece.
fn worst_by_piece(catalog: Catalog, findings: [Finding]) -> Map<Int, Severity> {
  claim fails == findings.any(finding => not catalog.has(finding.defect))

  // No defect on a piece is worse than the piece's severity.
  claim if succeeds {
    every finding in findings {
      catalog.get(finding.defect) is some(severity)
        and result.get(finding.piece) is some(worst)
        and severity.rank <= worst.rank
    }
  }

  // A piece's severity is that of a defect that was found on it.
  claim if succeeds {
    every piece, worst in result {
      any finding in findings {
        finding.piece == piece and catalog.get(finding.defect) == worst
      }
    }
  }

  var pieces = Map<Int, Severity>()
  for finding in findings {
    severity = catalog.get(finding.defect) else fail FindingError.unknown_defect(finding.defect)
    if pieces.get(finding.piece) is some(worst) and worst.rank >= severity.rank { continue }
    pieces[finding.piece] = severity
  }

  pieces
}

fn count_pieces(pieces: Map<Int, Severity>) -> Counts {
  claim result.total() == pieces.size
  claim every severity: Severity {
    result.of(severity) == pieces.values().count(worst => worst == severity)
  }

  severities = pieces.values()
  Counts {
    critical: severities.count(worst => worst == :critical),
    major: severities.count(worst => worst == :major),
    minor: severities.count(worst => worst == :minor),
  }
}
