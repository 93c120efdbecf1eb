// These tests run the real main on a simulated machine.
import tasks
import server/scenarios { CommandResult, run_command, start_command, write_file }
import ./helpers { example_json }

fn with_tool(scene: fn()) {
  scenarios.run(main, autostart: false, files: [("policy.json", example_json())], scene)
}

fn refused(message: Str) -> CommandResult {
  CommandResult { exit_code: 1, stderr: "lots: {message}\n" }
}

test "plan shows each sample and its limits" with scenarios {
  with_tool(() => {
    expect run_command("plan policy.json --batch 60").stdout == """
      batch of 60, normal inspection
      first sample: 32 pieces
        critical: accept up to 0, reject from 1
        major: accept up to 0, reject from 3
        minor: accept up to 2, reject from 5
      second sample, if undecided: 28 pieces; these limits count both samples
        critical: accept up to 0, reject from 1
        major: accept up to 3, reject from 4
        minor: accept up to 6, reject from 7

      """
    expect run_command("plan policy.json --batch 1 --level reduced").stdout == """
      batch of 1, reduced inspection
      first sample: 1 piece
        critical: accept up to 0, reject from 1
        major: accept up to 0, reject from 1
        minor: accept up to 0, reject from 2

      """
  })
}

test "plan says when the first sample takes the whole batch" with scenarios {
  with_tool(() => {
    write_file("small.json", example_json().replace(`"size": 32`, `"size": 80`))
    expect run_command("plan small.json --batch 60").stdout.contains("no pieces are left for it")
  })
}

test "a bad policy exits with 1, and a bad command line with 2" with scenarios {
  with_tool(() => {
    write_file("gap.json", example_json().replace(`"from": 51,`, `"from": 52,`))
    write_file("overlap.json", example_json().replace(`"from": 51,`, `"from": 50,`))
    expect run_command("plan gap.json --batch 51")
      == refused("gap.json: the table has no row for a batch of 51")
    expect run_command("plan overlap.json --batch 9")
      == refused(`overlap.json: "table": two rows cover the same batch size`)
    expect run_command("plan x --batch 9")
      == CommandResult { exit_code: 2, stderr: "lots: \"x\": no such file or folder\n" }
    expect run_command("plan policy.json --batch 0").exit_code == 2
    expect run_command("--help").stdout.contains("usage")
  })
}

// Changes one byte of a valid file, or truncates the file there.
fn damaged(text: Str, position: u16, new_byte: u8?) -> List<u8> {
  var bytes = copy text.bytes
  index = Int(position) % bytes.size
  if new_byte is some(byte) { bytes[index] = byte } else { bytes.truncate(index) }
  bytes
}

test "a damaged policy doesn't hang or crash the program" (position: u16, new_byte: u8?) {
  source = damaged(example_json(), position, new_byte)
  _ = tasks.isolated(limits: tasks.Limits { cpu: :total(1s), memory: 1 << 28 }, () => {
    reports.plan_text(Policy.parse(source).plan_for(60, :normal), 60, :normal) catch e { "{e}" }
  })
}

test "a reader that goes away ends the tool with 141" with scenarios {
  with_tool(() => {
    process = start_command("plan policy.json --batch 60")
    process.close_output()
    expect process.wait_for_exit(1m) == 141
  })
}
