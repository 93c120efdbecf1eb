# Notes

## Open questions for the owner
1. **Should a worse piece also count against the milder limits?** The spec says that a piece counts
   once, at its worst severity, so it doesn't. That has an odd result. If a plan accepts 1 major and
   2 minor pieces, then 3 scratched pieces are rejected. But if one of the 3 is also cracked, they
   are 1 major and 2 minor, and are accepted. So another bad *piece* never undoes a rejection, but a
   worse *defect* on a piece that was already bad can, if it's reported in the same sample.
2. **Should the limits shrink when a batch is smaller than its samples?** They don't. The whole
   batch is examined and judged by the table's numbers, so a batch of 1 piece with a minor defect
   passes a plan that accepts 1 minor piece. Small batches can be given a row of their own.
3. **Are three severities enough?** The company says which defects are minor, major and critical,
   but can't add a fourth class.

## Rules that must always hold
1. A piece with several defects counts once, at its worst severity.
2. Finding another bad piece never turns a rejection into an acceptance.
3. I'm never asked for more pieces than the batch contains, and I always get a decision.
4. A batch is judged by my company's plan for its size and the level in force.
5. A poor run tightens inspection, and a rejected batch never relaxes it.
6. The chance of acceptance that I'm told is that of the inspection that's really carried out.
