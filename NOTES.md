# Notes

## Open questions for the owner
1. **Should a worse piece also count against the milder limits?** The spec says that a piece counts
   once, at its worst severity, so it doesn't. That has an odd result. If a plan accepts 1 major and
   2 minor pieces, then 3 scratched pieces are rejected. But if one of the 3 is also cracked, they
   are 1 major and 2 minor, and are accepted. So another bad *piece* never undoes a rejection, but a
   worse *defect* on a piece that was already bad can. It can raise the chance of acceptance too:
   by the example policy, a batch of 2,000 with 101 minor pieces passes 94.8% of the time, and one
   with 100 minor and 1 major 95.1%.
2. **Should the limits shrink when a batch is smaller than its samples?** They don't. The whole
   batch is examined and judged by the table's numbers, so a batch of 1 piece with a minor defect
   passes a plan that accepts 1 minor piece. Small batches can be given a row of their own.
3. **Are three severities enough?** The company says which defects are minor, major and critical,
   but can't add a fourth class.
4. **How should a borderline batch count toward switching?** It counts as a rejection in the
   company's rule for leaving reduced inspection. So if that rule allows one rejection, it allows
   one borderline batch. To end reduced inspection at the first of either, set `rejected` to 1.
5. **Should a batch's name have to be unique?** It's only a label, so a batch that's listed twice
   counts twice toward switching, with no warning. One clean batch, pasted ten times, earns reduced
   inspection. Refusing a repeat would also refuse a batch that's sent again under its old name.
6. **Should a policy be refused if its tightened plan is more lenient than its normal one?** Nothing
   compares a row's plans, so after a typing slip, a poor run can lead to a sample of 1 instead of
   8.
7. **Should past batches keep their verdicts when the policy changes?** `inspect` judges the whole
   file by the policy that it's given, so a raised limit turns an old "reject" into "accept", with
   no warning. For now, start a new file with `--level`, which begins a clean record at that level.
8. **Does the chance have to be exact?** It is, and that takes minutes for very large acceptance
   numbers or samples (see Speed in README.md). Floats could be much faster, but wouldn't be proved.

## Rules that must always hold
1. A piece with several defects counts once, at its worst severity.
2. Finding another bad piece never turns a rejection into an acceptance.
3. I'm never asked for more pieces than the batch contains, and I always get a decision.
4. A batch is judged by my company's plan for its size and the level in force.
5. A poor run tightens inspection, and a rejected batch never relaxes it. Another bad piece in a
   batch never earns the next batch a lighter level.
6. The chance of acceptance that I'm told is that of the inspection that's really carried out.
   It's from 0 to 1, and never rises when the batch has another bad piece.
7. A report's counts are those of my sheets, and each decided batch that I list counts once toward
   switching.

## Other rules that a user would notice
- A sample is cut down to the pieces that are left. If the first takes the whole batch and leaves it
  undecided, the second sample's limits decide at once.
- After a second sample, every severity is judged again, including one that passed the first.
- A reduced plan may end with a gap between `accept` and `reject`. A batch in the gap is accepted as
  borderline. It counts as a rejection toward switching, and as accepted in the chance of
  acceptance.
- A policy is refused if a normal or tightened plan ends with such a gap, if a second sample's
  limits are below the first's, or if two rows overlap. A batch that no row covers is refused.
- A sample has to be exactly the size requested, even if its first pieces already reject the batch.
  A sample after the decision, an unknown defect and an unknown field are refused too.
- Each switch starts a clean record, so the rejection that ends reduced inspection doesn't count
  toward tightening. A poor run can be met early: 2 of the last 5 is met by the first 2.
- Reduced inspection needs no approval, and inspection is never suspended, however poor the run.
- Only the last batch in a file may be undecided. One mistake refuses the whole file.
- A chance is printed to four places, and as 0% or 100% only if it's exactly that.
