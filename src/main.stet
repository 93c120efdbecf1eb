// The command that drives the library. It reads its files, prints an answer and saves nothing.
import cli
import io
import system
import ./defects { Positive }
import ./deliveries
import ./policies { Policy }
import ./reports
import ./switching { Level, Standing }

// Accepts or rejects delivered batches by sampling.
data Options { command: Command }

type Command =
  | plan(policy: cli.File, PlanOptions)  // show the sampling plan for a batch
  | inspect(policy: cli.File, batches: cli.File, InspectOptions)  // judge a supplier's batches

data PlanOptions {
  batch: Positive,  // the number of pieces in the batch
  level: Level = :normal,
}

data InspectOptions {
  level: Level = :normal,  // the level for the first batch
}

Options is cli.Cli { command as "COMMAND" }
PlanOptions is cli.Cli { batch as "--batch SIZE", level as "--level" }
InspectOptions is cli.Cli { level as "--level" }

table Problem | exit_code: u8 {
  refused     | 1
  unreadable  | 2
  output_lost | 3
}

data Failure { problem: Problem, message: Text }

fn refusal(file: cli.File, reason: Str) -> Failure {
  Failure { problem: :refused, message: "{file.text()}: {reason}" }
}

fn read_file(file: cli.File) -> List<u8> {
  io.read(file.path()) catch e { fail Failure { problem: :unreadable, message: "{e}" } }
}

fn read_policy(file: cli.File) -> Policy {
  source = read_file(file)
  Policy.parse(source) catch e { fail refusal(file, "{e}") }
}

fn show_plan(file: cli.File, options: PlanOptions) -> Text {
  policy = read_policy(file)
  plan = policy.plan_for(options.batch, options.level) catch e { fail refusal(file, "{e}") }
  reports.plan_text(plan, options.batch, options.level)
}

fn show_verdicts(policy_file: cli.File, file: cli.File, options: InspectOptions) -> Text {
  policy = read_policy(policy_file)
  source = read_file(file)
  history = {
    batches = deliveries.parse_batches(source)
    deliveries.inspect_all(policy, Standing { level: options.level }, batches)
  } catch e {
    fail refusal(file, "{e}")
  }

  reports.history_text(history)
}

fn run(command: Command) {
  output = match command {
    :plan(policy, options) => show_plan(policy, options)
    :inspect(policy, batches, options) => show_verdicts(policy, batches, options)
  }

  io.with_stdout(printer => printer(output)) catch e {
    fail Failure { problem: :output_lost, message: "the output is incomplete: {e.text()}" }
  }
}

fn main() -> u8 {
  options = cli.read<Options>("lots") catch e { return cli.report(e) }
  run(options.command) catch failure {
    return io.report(failure.problem.exit_code, "lots: {system.unquoted_line(failure.message)}")
  }

  0
}
