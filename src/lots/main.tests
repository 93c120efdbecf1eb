// These tests run the real main on a simulated machine.
import tasks
import server/scenarios { CommandResult, run_command, start_command, write_file }
import ../helpers { example_json }

const example_batches: [u8] = embed "../../examples/batches.json"

fn with_tool(scene: fn()) {
  scenarios.run(main, autostart: false, files: [("policy.json", example_json())], scene)
}

fn refused(message: Str) -> CommandResult {
  CommandResult { exit_code: 1, stderr: "lots: {message}\n" }
}

test "plan shows each sample and its limits" with scenarios {
  with_tool(() => {
    expect run_command("plan policy.json --batch 60").stdout == """
      batch of 60, normal inspection
      first sample: 32 pieces
        critical: accept up to 0, reject from 1
        major: accept up to 0, reject from 3
        minor: accept up to 2, reject from 5
      second sample, if undecided: 28 pieces; these limits count both samples
        critical: accept up to 0, reject from 1
        major: accept up to 3, reject from 4
        minor: accept up to 6, reject from 7

      """
    expect run_command("plan policy.json --batch 1 --level reduced").stdout == """
      batch of 1, reduced inspection
      first sample: 1 piece
        critical: accept up to 0, reject from 1
        major: accept up to 0, reject from 1
        minor: accept up to 0, reject from 2

      """
  })
}

test "plan says when the first sample takes the whole batch" with scenarios {
  with_tool(() => {
    write_file("small.json", example_json().replace(`"size": 32`, `"size": 80`))
    expect run_command("plan small.json --batch 60").stdout.contains("no pieces are left for it")
  })
}

test "inspect gives each batch's verdict, and the level that they lead to" with scenarios {
  with_tool(() => {
    write_file("batches.json", example_batches)
    expect run_command("inspect policy.json batches.json") == CommandResult {
      stdout: """
        A-101: accept (normal; examined 64 of 400; 0 critical, 1 major, 2 minor)
        A-102: reject (normal; examined 8 of 40; 0 critical, 1 major, 0 minor)
        A-103: reject (normal; examined 50 of 2000; 1 critical, 0 major, 0 minor)
        A-104: sample 28 more (tightened; examined 32 of 60; 0 critical, 1 major, 0 minor)
        level now: tightened

        """,
    }
  })
}

test "inspect can start at another level" with scenarios {
  with_tool(() => {
    sample = `{"examined": 3, "findings": [{"piece": 3, "defect": "stain"}]}`
    batches = `[{"name": "a", "size": 9, "samples": [SAMPLE]}, {"name": "b", "size": 9}]`
    write_file("b.json", batches.replace("SAMPLE", sample))
    expect run_command("inspect policy.json b.json --level reduced").stdout == """
      a: accept, borderline (reduced; examined 3 of 9; 0 critical, 0 major, 1 minor)
      b: sample 8 (normal; examined 0 of 9; 0 critical, 0 major, 0 minor)
      level now: normal

      """
    write_file("none.json", "[]")
    expect run_command("inspect policy.json none.json --level tightened").stdout
      == "level now: tightened\n"
  })
}

// The example policy's numbers for a batch of 60, copied out by hand: the size of each sample, and
// the acceptance and rejection numbers for major pieces and then for minor ones.
fn stages_for_60(level: Level) -> List<(Int, Int, Int, Int, Int)> {
  match level {
    :reduced => [(20, 1, 3, 2, 5)]
    :normal => [(32, 0, 3, 2, 5), (28, 3, 4, 6, 7)]
    :tightened => [(32, 0, 2, 1, 4), (28, 1, 2, 4, 5)]
  }
}

type Few = Int where 0 <= it <= 3
data Found { cracked: Few, stained: Few }

// The cracked pieces are stained too, which mustn't count.
fn sheet_json(size: Int, found: Found) -> Text {
  var findings = List<Text>()
  for piece in 1..=found.cracked + found.stained {
    findings.push("\{\"piece\": {piece}, \"defect\": \"stain\"}")
    if piece <= found.cracked {
      findings.push("\{\"piece\": {piece}, \"defect\": \"crack\"}")
    }
  }

  "\{\"examined\": {size}, \"findings\": [{findings.join(", ")}]}"
}

// `run` has a letter for each batch at this level: A if accepted, B if borderline, R if rejected.
fn level_after(level: Level, run: Str) -> Level {
  match level {
    :reduced if not run.ends_with("A") => :normal
    :normal if run.last_bytes(5).count("R") >= 2 => :tightened
    :normal if run.ends_with("AAA") => :reduced
    :tightened if run.ends_with("AA") => :normal
    else => level
  }
}

// No claim covers reading the files or printing, so this compares the whole command with a model.
test "inspect prints what a plain model does" (start: Level, history: List<(Found, Found)>)
    with scenarios {
  var level = start, run = "", batches = List<Text>(), expected = ""
  for number, (first, second) in history {
    var sheets = List<Text>(), examined = 0, major = 0, minor = 0, letter = "B"
    for at, (size, major_accept, major_reject, minor_accept, minor_reject) in stages_for_60(level) {
      found = if at == 0 { first } else { second }
      sheets.push(sheet_json(size, found))
      examined += size
      major += found.cracked
      minor += found.stained
      if major >= major_reject or minor >= minor_reject { letter = "R" }
      if major <= major_accept and minor <= minor_accept { letter = "A" }
      if letter != "B" { break }
    }

    batches.push("\{\"name\": \"{number}\", \"size\": 60, \"samples\": [{sheets.join(", ")}]}")
    verdict = match letter {
      "A" => "accept"
      "B" => "accept, borderline"
      else => "reject"
    }

    counts = "0 critical, {major} major, {minor} minor"
    expected.add("{number}: {verdict} ({level.name}; examined {examined} of 60; {counts})\n")
    run.add(letter)
    next = level_after(level, run)
    if next != level { run.clear() }
    level = next
  }

  with_tool(() => {
    // Good runs are shortened, so that a short history reaches every switch.
    policy = example_json().replace(`row": 5`, `row": 2`).replace(`row": 10`, `row": 3`)
    write_file("quick.json", policy)
    write_file("b.json", "[{batches.join(", ")}]")
    expect run_command("inspect quick.json b.json --level {start.name}")
      == CommandResult { stdout: "{expected}level now: {level.name}\n" }
  })
}

test "a batch's name can't forge a line of the report" with scenarios {
  with_tool(() => {
    write_file("b.json", `[{"name": "a: accept\nb\r\u001b[2K", "size": 9}]`)
    output = run_command("inspect policy.json b.json").stdout
    expect output.lines().size == 2 and not output.has('\r') and not output.has(27)
  })
}

test "a mistake in any batch is reported instead of the verdicts" with scenarios {
  with_tool(() => {
    write_file("b.json", example_batches.replace("live wire", "live wier"))
    expect run_command("inspect policy.json b.json")
      == refused(`b.json: batch "A-103": the policy gives no severity for the defect "live wier"`)
  })
}

fn percent(options: Str) -> Text {
  output = run_command("chance policy.json {options}").stdout
  output.lines()[1].trim_prefix("chance of acceptance: ")
}

test "chance uses the plan for the batch's size and level" with scenarios {
  with_tool(() => {
    expect run_command("chance policy.json --batch 2000 --major 40 --minor 100").stdout == """
      batch of 2000, normal inspection, with 0 critical, 40 major, 100 minor
      chance of acceptance: 90.4071%

      """
    expect percent("--batch 50 --critical 1") == "84.0000%"
    expect percent("--batch 50 --critical 1 --level tightened") == "74.0000%"
    expect run_command("chance policy.json --batch 9 --major 5 --minor 5")
      == refused("a batch of 9 can't have 10 bad pieces")
  })
}

test "chance says 0% or 100% only when it's certain" with scenarios {
  with_tool(() => {
    expect percent("--batch 2000 --minor 3") == "100%"
    expect percent("--batch 2000000 --minor 20") == "over 99.9999%"
    expect percent("--batch 2000 --critical 1950") == "under 0.0001%"
    expect percent("--batch 2000 --critical 1951") == "0%"
  })
}

test "a bad policy exits with 1, and a bad command line with 2" with scenarios {
  with_tool(() => {
    write_file("gap.json", example_json().replace(`"from": 51,`, `"from": 52,`))
    write_file("overlap.json", example_json().replace(`"from": 51,`, `"from": 50,`))
    expect run_command("plan gap.json --batch 51")
      == refused("gap.json: the table has no row for a batch of 51")
    expect run_command("plan overlap.json --batch 9")
      == refused(`overlap.json: "table": two rows cover the same batch size`)
    expect run_command("plan x --batch 9")
      == CommandResult { exit_code: 2, stderr: "lots: \"x\": no such file or folder\n" }
    expect run_command("plan policy.json --batch 0").exit_code == 2
    expect run_command("--help").stdout.contains("usage")
  })
}

// Changes one byte of a valid file, or truncates the file there.
fn damaged(valid: [u8], position: u16, new_byte: u8?) -> List<u8> {
  var bytes = copy valid
  index = Int(position) % bytes.size
  if new_byte is some(byte) { bytes[index] = byte } else { bytes.truncate(index) }
  bytes
}

test "a damaged policy doesn't hang or crash the program" (position: u16, new_byte: u8?) {
  source = damaged(example_json(), position, new_byte)
  _ = tasks.isolated(limits: tasks.Limits { cpu: :total(1s), memory: 1 << 28 }, () => {
    reports.plan_text(Policy.parse(source).plan_for(60, :normal), 60, :normal) catch e { "{e}" }
  })
}

test "damaged batches don't hang or crash the program" (position: u16, new_byte: u8?) {
  policy = Policy.parse(example_json())
  source = damaged(example_batches, position, new_byte)
  _ = tasks.isolated(limits: tasks.Limits { cpu: :total(1s), memory: 1 << 28 }, () => {
    reports.history_text(
      lots.inspect_all(policy, Standing {}, lots.parse_batches(source))
    ) catch e {
      "{e}"
    }
  })
}

test "a reader that goes away ends the tool with 141" with scenarios {
  with_tool(() => {
    process = start_command("plan policy.json --batch 60")
    process.close_output()
    expect process.wait_for_exit(1m) == 141
  })
}
