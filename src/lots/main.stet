// The command that drives the library. It reads its files, prints an answer and saves nothing.
import cli
import io
import lots { Counts, Level, Plan, Policy, Positive, Standing }
import system
import ./reports

// Accepts or rejects delivered batches by sampling.
data Options { command: Command }

type Command =
  | plan(policy: cli.File, PlanOptions)  // show the sampling plan for a batch
  | inspect(policy: cli.File, batches: cli.File, InspectOptions)  // judge a supplier's batches
  | chance(policy: cli.File, ChanceOptions)  // show how likely a batch is to be accepted

data PlanOptions {
  batch: Positive,  // the number of pieces in the batch
  level: Level = :normal,
}

data InspectOptions {
  level: Level = :normal,  // the level for the first batch
}

data ChanceOptions {
  batch: Positive,  // the number of pieces in the batch
  level: Level = :normal,
  critical: Size = 0,  // pieces in the batch whose worst defect is critical
  major: Size = 0,     // pieces whose worst defect is major
  minor: Size = 0,     // pieces whose worst defect is minor
}

Options is cli.Cli { command as "COMMAND" }
PlanOptions is cli.Cli { batch as "--batch SIZE", level as "--level" }
InspectOptions is cli.Cli { level as "--level" }
ChanceOptions is cli.Cli { batch as "--batch SIZE", level as "--level" }

table Problem | exit_code: u8 {
  refused     | 1
  unreadable  | 2
  output_lost | 3
}

data Failure { problem: Problem, message: Text }

fn refusal(file: cli.File, reason: Str) -> Failure {
  Failure { problem: :refused, message: "{file.text()}: {reason}" }
}

fn read_file(file: cli.File) -> List<u8> {
  io.read(file.path()) catch e { fail Failure { problem: :unreadable, message: "{e}" } }
}

fn read_policy(file: cli.File) -> Policy {
  source = read_file(file)
  Policy.parse(source) catch e { fail refusal(file, "{e}") }
}

fn read_plan(file: cli.File, batch_size: Positive, level: Level) -> Plan {
  policy = read_policy(file)
  policy.plan_for(batch_size, level) catch e { fail refusal(file, "{e}") }
}

fn show_plan(file: cli.File, options: PlanOptions) -> Text {
  plan = read_plan(file, options.batch, options.level)
  reports.plan_text(plan, options.batch, options.level)
}

fn show_verdicts(policy_file: cli.File, file: cli.File, options: InspectOptions) -> Text {
  policy = read_policy(policy_file)
  source = read_file(file)
  history = {
    batches = lots.parse_batches(source)
    lots.inspect_all(policy, Standing { level: options.level }, batches)
  } catch e {
    fail refusal(file, "{e}")
  }

  reports.history_text(history)
}

fn show_chance(file: cli.File, options: ChanceOptions) -> Text {
  plan = read_plan(file, options.batch, options.level)
  bad = Counts { critical: options.critical, major: options.major, minor: options.minor }
  chance = lots.acceptance(plan, options.batch, bad) catch e {
    fail Failure { problem: :refused, message: "{e}" }
  }

  reports.chance_text(chance, options.batch, options.level, bad)
}

fn run(command: Command) {
  output = match command {
    :plan(policy, options) => show_plan(policy, options)
    :inspect(policy, batches, options) => show_verdicts(policy, batches, options)
    :chance(policy, options) => show_chance(policy, options)
  }

  io.with_stdout(printer => printer(output)) catch e {
    fail Failure { problem: :output_lost, message: "the output is incomplete: {e.text()}" }
  }
}

fn main() -> u8 {
  options = cli.read<Options>("lots") catch e { return cli.report(e) }
  run(options.command) catch failure {
    return io.report(failure.problem.exit_code, "lots: {system.unquoted_line(failure.message)}")
  }

  0
}
