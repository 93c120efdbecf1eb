const catalog: Catalog = Map.of_pairs([
  ("scratch", Severity.minor),
  ("stain", Severity.minor),
  ("crack", Severity.major),
  ("live wire", Severity.critical),
])

fn bad_pieces(findings: [(Positive, Str)]) -> Counts {
  classify(catalog, 5, findings.map(((piece, defect)) => Finding { piece, defect })).bad
}

test "a piece with several defects counts once, at its worst severity" {
  expect bad_pieces([]) == Counts {}
  expect bad_pieces([(1, "scratch"), (1, "stain"), (1, "scratch")]) == Counts { minor: 1 }
  expect bad_pieces([(1, "scratch"), (1, "crack")]) == Counts { major: 1 }
  expect bad_pieces([(1, "live wire"), (5, "stain"), (1, "crack")])
    == Counts { critical: 1, minor: 1 }
}

test "a finding that can't be classified is refused" {
  expect bad_pieces([(1, "crak")]) fails FindingError.unknown_defect("crak")
  expect bad_pieces([(6, "crack")]) fails FindingError.no_such_piece(6, 5)
}

type Piece = Int where 1 <= it <= 5
type Defect = scratch | stain | crack | live_wire

test "agrees with looking at each piece in turn" (found: List<(Piece, Defect)>) {
  var expected = Counts {}
  for piece in 1..=5 {
    if found.has((piece, :live_wire)) {
      expected.critical += 1
    } else if found.has((piece, :crack)) {
      expected.major += 1
    } else if found.has((piece, :scratch)) or found.has((piece, :stain)) {
      expected.minor += 1
    }
  }

  findings =
    found.map(((piece, defect)) => Finding { piece, defect: defect.name.replace("_", " ") })
  expect classify(catalog, 5, findings) == Sample { size: 5, bad: expected }
}
