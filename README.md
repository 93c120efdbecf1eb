# Incoming lot inspection

A library that accepts or rejects delivered batches by sampling, and a small command that drives it.
From your company's policy it chooses a plan, classifies the pieces examined, and answers accept,
reject or sample more. It switches between reduced, normal and tightened inspection, and computes
the exact chance that a plan accepts a given batch.

## The command

    stet build src/lots/main.stet -o tmp/lots

    $ tmp/lots plan examples/policy.json --batch 40 --level tightened
    batch of 40, tightened inspection
    first sample: 13 pieces
      critical: accept up to 0, reject from 1
      major: accept up to 0, reject from 1
      minor: accept up to 1, reject from 2

    $ tmp/lots inspect examples/policy.json examples/batches.json
    A-101: accept (normal; examined 64 of 400; 0 critical, 1 major, 2 minor)
    A-102: reject (normal; examined 8 of 40; 0 critical, 1 major, 0 minor)
    A-103: reject (normal; examined 50 of 2000; 1 critical, 0 major, 0 minor)
    A-104: sample 28 more (tightened; examined 32 of 60; 0 critical, 1 major, 0 minor)
    level now: tightened

    $ tmp/lots chance examples/policy.json --batch 2000 --major 40 --minor 100
    batch of 2000, normal inspection, with 0 critical, 40 major, 100 minor
    chance of acceptance: 90.4071%

It saves nothing. It exits with 0 when it has an answer, even "reject", with 1 if it refuses the
input, with 2 for a bad command line or an unreadable file, and with 3 if output was lost.

**The policy** ([example](examples/policy.json), whose numbers are only illustrations) has:
- `defects`: each defect's severity, which is minor, major or critical.
- `switching`: how many rejections of the last few batches make inspection stricter, and how many
  acceptances in a row relax it. A borderline batch counts as a rejection here.
- `table`: for each range of batch sizes, a plan for each level. A plan has a `first` sample and may
  have a `second`, each with a size and, for each severity, an `accept` and a `reject` number. The
  second sample's numbers count both samples. A batch is accepted if every severity is at or below
  `accept`, rejected if any has reached `reject`, and otherwise sampled again. A reduced plan's last
  sample may leave a batch between the two, and it's then accepted as *borderline*.

**The batches** ([example](examples/batches.json)) are one supplier's, oldest first. Pieces are
numbered from 1 in each sample. Add a batch with no `samples` to be told how many pieces to examine,
and then add each sample as you take it. `--level` is the level for the first batch in the file.

## The library

Add it to a Stet project with `stet add PATH/TO/THIS/FOLDER acme/lots`, where `acme` is a scope that
you choose. [lots.stet](lots.stet) lists all that you can call.

    import acme/lots { Counts, Finding, Inspection, Policy, Standing }

    policy = Policy.parse(policy_json)
    var standing = Standing {}  // Keep one for each supplier. It starts at normal.

    plan = policy.plan_for(400, standing.level)
    var inspection = Inspection.new(plan, 400)
    expect inspection.verdict() == :sample(32)

    findings = [Finding { piece: 7, defect: "scratch" }, Finding { piece: 7, defect: "stain" }]
    inspection.add(lots.classify(policy.defects, 32, findings))
    expect inspection.verdict() == :decided(:accepted)
    if inspection.verdict() is :decided(outcome) { standing.record(policy.switching, outcome) }

    expect lots.acceptance(plan, 400, Counts { critical: 400 }).to_float() == 0.0

[tests/readme.tests](tests/readme.tests) runs this. `lots.inspect` does the same steps for a
recorded batch in one call. The library reads no files and uses no clock.

## How sure it is

Proved, for every input:
- A piece with several defects counts once, at its worst severity.
- A report's counts are those of the batch's sheets, and its verdict follows the numbers of the
  table's plan for the batch's size and level. Only reduced inspection accepts a batch that's over
  those final acceptance numbers.
- A batch is refused only if the table has no plan for it, its sheets aren't the ones that the plan
  asks for, a finding names an unknown piece or defect, or it follows an undecided batch.
- Each batch is judged at the level that the earlier ones earned. A decided batch counts toward
  switching, with its own outcome, once for each time that it's listed or passed to `inspect`. An
  undecided or refused one doesn't count.
- The level switches exactly when the company's rule is met, one step at a time. A rejection never
  relaxes it, and another bad piece in a batch never earns the next batch a lighter level.
- The samples requested never add up to more than the batch, and two samples always decide it.
- Finding another bad piece never turns a rejection into an acceptance. Add findings on good pieces
  to either sheet of a rejected batch, and `inspect` and `inspect_all` still reject it, or refuse a
  second sheet that's no longer called for. This is about that batch's own verdict, and not those of
  later batches, whose level may change. A worse defect on a piece that was *already* bad is
  different: see the first question in [NOTES.md](NOTES.md).
- The chance of acceptance is exactly the share of all the ways to place the bad pieces in the batch
  that the inspection accepts. It's from 0 to 1, it's 1 for a batch with no bad piece, and it never
  rises when a good piece turns bad.
- A chance is rounded to the nearest millionth, and is worded as 0% or 100% exactly when it's that.
  Printing it is only tested.

Where the proofs stop:
- They start from the policy and the batches once they're read, and end at the reports and the
  chance. They take the `big` library's claims about its arithmetic as given.
- They cover the calls that return. That the program doesn't panic or run out of time or memory is
  only tested, except that classifying a sample can't panic, and nor can rounding a chance, given
  enough stack.
- The chance supposes that samples are drawn at random.
- A level is stricter or lighter only by its name. Nothing checks that your tightened plans are
  harder to pass than your normal ones.

Only tested:
- Reading the files and the command line, and what the command prints, including a chance's digits.
  The whole output of `inspect` is compared with a plain model on generated histories.
- `Chance.to_float`. Its fraction is proved to be from 0 to 1, but its division has no proof.
- That counting placings is the right definition of the chance. It's compared exactly with running
  the real inspection on every order of 1,500 small batches, and with an outside calculation on
  large ones.

A policy's own consistency, such as that no two rows overlap, is checked each time it's read.

The claims are at the top of each function, and those that compare two calls are in
[src/laws.stet](src/laws.stet). [src/specs](src/specs) defines their terms. [src/proofs](src/proofs)
has the lemmas for the chance, which you needn't read to know what's claimed.

## Speed

`inspect` takes about a second for a million batches, by the example's switching rules.

`chance` uses exact fractions, so it slows down as the limits and the samples grow. With two samples
of 1,250 and bad pieces of all three severities, it takes 0.1 s if each final `accept` is 26, 2 s if
it's 56, and a minute if it's 110. A batch may have up to 2^56 pieces, but with a sample of 100,000
and limits in the thousands, expect a long wait.

To ignore a severity, make each of its `accept` numbers at least the size of both samples together.
That costs no time. A smaller number is a real limit: 999 takes two minutes with those two samples.
