// These tests run the real main on a simulated machine.
import server/scenarios { CommandResult, read_file, run_command, write_file }

fn with_tool(scene: fn()) {
  scenarios.run(
    main,
    autostart: false,
    files: [
      ("old", "A\n  a\n  b\nc"),
      ("new", "c\nA\n  b\n  a"),
      ("links", "old,new\na,a\nb,b\nc,c"),
    ],
    scene,
  )
}

fn failure(exit_code: u8, message: Str) -> CommandResult {
  CommandResult { exit_code, stderr: "tangle: {message}\n" }
}

test "the picture is printed or saved, and the count goes to standard error" with scenarios {
  with_tool(() => {
    printed = run_command("old new links")
    expect printed.exit_code == 0 and printed.stderr == "0 crossings, down from 1\n"
    expect printed.stdout.starts_with("<svg ") and printed.stdout.ends_with("</svg>\n")
    expect run_command("old new links -o out.svg") == CommandResult { stderr: printed.stderr }
    expect read_file("out.svg") == printed.stdout
  })
}

test "the options leave out collapsing and untangling" with scenarios {
  with_tool(() => {
    expect run_command("old new links --expand").stderr == "0 crossings, down from 3\n"
    expect run_command("old new links --keep-order").stderr == "1 crossing\n"
  })
}

test "a mistake names its file and line, and leaves an earlier picture alone" with scenarios {
  with_tool(() => {
    write_file("out.svg", "earlier")
    write_file("bad", "x\nx\n")
    expect run_command("old bad links -o out.svg") == failure(1, `bad:2: "x" is already on line 1`)
    write_file("bad", "old,new\na,z\n")
    expect run_command("old new bad -o out.svg")
      == failure(1, `bad:2: "z" isn't a lowest category of the new tree`)
    expect read_file("out.svg") == "earlier"
  })
}

test "a file that can't be read or written is reported" with scenarios {
  with_tool(() => {
    expect run_command("old gone links") == failure(2, `"gone": no such file or folder`)
    expect run_command("old new links -o gone/out.svg")
      == failure(3, `can't write the picture: "gone/out.svg": no such file or folder`)
  })
}

test "an input isn't overwritten" with scenarios {
  with_tool(() => {
    input = each("old", "./new", "links")
    expect run_command("old new links -o {input}") == failure(2, "--out is one of the inputs")
  })
}
