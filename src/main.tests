// These tests run the real main on a simulated machine.
import server/scenarios { becomes_true, run_command, start_command }

fn with_tool(scene: fn()) { scenarios.run(main, autostart: false, scene) }

// A transcript has the command, and then all that's printed. Each typed line begins with "> ".
fn expect_to_run_as_shown(transcript: Str) {
  rows = transcript.lines()
  arguments = rows[0].strip_prefix("$ tmp/main ") else panic("the command comes first")
  typed = rows.filter_map(row => "{try row.strip_prefix("> ")}\n")
  printed = rows[1..].filter(row => not row.starts_with("> ")).map(row => "{row}\n")
  run = run_command(arguments, input: typed.join(""))
  expect run.stdout == printed.join("") and run.exit_code == 0 and run.stderr == ""
}

const transcripts = embed "transcripts/"

test "each whole evening in transcripts/ runs as shown" with scenarios {
  (_, bytes) = transcripts[each(0..transcripts.size)]
  with_tool(() => expect_to_run_as_shown(bytes.utf8() else panic("a transcript is text")))
}

const readme: [u8] = embed "../README.md"

test "the README's evening runs as shown" with scenarios {
  page = readme.utf8() else panic("the README is text")
  example = page.split_text("```\n").get(1) else panic("the README has an example")
  with_tool(() => expect_to_run_as_shown(example))
}

test "Vi asks who is playing, and they take turns" with scenarios {
  with_tool(() => {
    run = run_command("--seed 1", input: "Ann and Ben\nthat is Edna's half brother\npass\n")
    prompts = run.stdout.lines().filter(line => line.starts_with("Who else is pictured, "))
    expect prompts.map(line => line.cut(',').1 else "") == [" Ann?", " Ben?", " Ann?"]
    expect run.exit_code == 0 and run.stderr == ""
    expect run.stdout.lines().all(line => line.char_count() <= 78)
  })
}

test "a remark in place of the names isn't lost" with scenarios {
  with_tool(() => {
    run = run_command("--seed 1", input: "Tom is Edna's son\nstatements\n")
    expect run.stdout.contains("  3. Ducky: \"Tom is Edna's son\"\n")
  })
}

test "a remark about several people in place of the names gets its reply" with scenarios {
  with_tool(() => {
    run = run_command("--seed 1", input: "those are Edna's parents\n")
    expect run.stdout.contains("Who else is pictured, Ducky?\n\nOne at a time, dear.\n")
  })
}

test "a remark with a question mark in place of the names gets its reply" with scenarios {
  with_tool(() => {
    run = run_command("--seed 1", input: "Tom is my uncle?\n")
    expect run.stdout.contains("Ducky?\n\nAre you asking me or telling me, dear?\n")
  })
}

test "nobody is called Undo for typing that in place of the names" with scenarios {
  with_tool(() => {
    run = run_command("--seed 1", input: "undo\n")
    expect run.stdout.contains("Ducky?\n\nThere's nothing there to take back, dear.\n")
  })
}

test "nothing is read after goodnight, and control characters aren't echoed" with scenarios {
  with_tool(() => {
    run = run_command("Ann", input: "that is Edna's \u{1b}[2J\ngoodnight\nhelp\n")
    expect not run.stdout.contains("\u{1b}") and not run.stdout.contains("Take turns")
  })
}

test "no player is called Nobody or Both" with scenarios {
  with_tool(() => {
    name = each("Nobody", "Both")
    expect run_command("Ann {name}").exit_code == 2
    expect run_command("--seed 1", input: "{name} and Ann\n")
      == run_command("--seed 1", input: "Vi\n")
  })
}

test "the command line" with scenarios {
  with_tool(() => {
    expect run_command("Vi").exit_code == 2 and run_command("Ann 12").exit_code == 2
    expect run_command("--help").stdout.contains("usage")
    expect run_command("").exit_code == 0
  })
}

test "a note wraps with its statement" with scenarios {
  with_tool(() => {
    run = run_command(
      "Ann --seed 1",
      input: "Tom is Edna's second cousin twice removed, aged 40\nTom is called Joe\nEdna is called Mabel\nstatements\n",
    )
    expect run.stdout.contains(", aged 40\" (Tom is now\n     Joe, Edna is now Mabel)\n")
  })
}
