// These tests run the real main on a simulated machine. Each command's own tests are in commands/,
// and this file has their shared helpers, and the tests that span several commands.
import shlex
import server/scenarios { CommandResult, run_command, start_command, write_file }
import ./helpers

pub fn with_tool(scene: fn()) { scenarios.run(main, autostart: false, scene) }

pub const ada_heading =
  "Pendulum of ada\n  angle'' + 0.503833 angle' + sin(angle) = push cos(0.666382 t)\n"

pub fn expect_ada_output(command: Str, below_heading: Str) {
  with_tool(() => {
    expect run_command(command) == CommandResult { stdout: "{ada_heading}\n{below_heading}" }
  })
}

pub fn refused_with(message: Str) -> CommandResult {
  CommandResult { exit_code: 2, stderr: "chaoslab: {message}\n" }
}

const commands_with_a_name: [Str] = ["pendulum #", "probe # 1", "diagram # --from 1 --to 1"]

fn run_named(command: Str, name: Str) -> CommandResult {
  run_command(command.replace("#", shlex.join([name])))
}

test "every command shows the pendulum of the account that's named" with scenarios {
  heading = "Pendulum of Grace\n  angle'' + 0.504420 angle' + sin(angle) = push cos(0.668698 t)\n"
  with_tool(() => {
    expect run_command("pendulum Grace").stdout == heading

    // At this push, ada's pendulum has period 4.
    for command in ["probe Grace 1.087", "diagram Grace --from 1.087 --to 1.087"] {
      output = run_command(command).stdout
      expect output.starts_with(heading) and output.contains(" period 2")
    }
  })
}

test "a name on the command line keeps its quotes" with scenarios {
  heading = "Pendulum of \"Ada\"\n  angle'' + 0.495931 angle' + sin(angle) = push cos(0.666125 t)\n"
  with_tool(() => {
    expect run_named("pendulum #", "\u{200e}\"Ada\"\u{200f}") == CommandResult { stdout: heading }
  })
}

test "a direction mark on the command line changes nothing that's printed" with scenarios {
  command = each(commands_with_a_name)
  with_tool(() => {
    plain = run_named(command, "ada")
    expect plain.stdout.starts_with(ada_heading)
    for mark in helpers.direction_marks {
      expect run_named(command, "{mark}a{mark}da{mark}") == plain
    }
  })
}

test "a pasted name that looks blank is refused as blank" with scenarios {
  with_tool(() => {
    expect run_command("pendulum \u{200b}") == refused_with("ACCOUNT: is blank (see --help)")
  })
}

test "a name on the command line that has nothing to see is called blank" with scenarios {
  command = each(commands_with_a_name)
  with_tool(() => {
    for name in ["", " ", "\t", "\u{a0}\u{feff}", "\u{200e}", "\u{202e}"] {
      expect run_named(command, name) == refused_with("ACCOUNT: is blank (see --help)")
    }
  })
}

test "wherever a name is refused, the message gives its first barred character" with scenarios {
  set_time_limit(120s)
  barred = (
    helpers.chars_with("Cc") + helpers.chars_with("White_Space") + helpers.invisible_chars()
  ).filter(c => helpers.is_barred(c))

  with_tool(() => {
    var rows = "account,chaos\n", endings = List<Text>()
    for c in barred + ['\u{10fe80}'] {
      name: Text = "\u{200e}a{c}d\u{7}a"
      reason = "has the control character U+{Int(c).hex(4).upper_ascii()}"
      rows.add("\"{name}\",1\n")
      endings.push("isn't on the roster, and {reason}")

      // In a simulated argument, U+10FE80 stands for the byte 0x80, and there can be no U+0000.
      if c == '\u{10fe80}' {
        expect run_named("pendulum #", name)
          == refused_with("ACCOUNT: isn't UTF-8 text (see --help)")
      } else if c != '\u{0}' {
        expect run_named("pendulum #", name) == refused_with("ACCOUNT: {reason} (see --help)")
      }

      if c != '\n' {
        expect run_command("answers -", input: name)
          == refused_with("line 1 of the roster {reason}")
      }
    }

    write_file("sheet.csv", rows)
    run = run_command("mark - sheet.csv", input: "ada")
    expect run.exit_code == 0 and run.stderr.lines().size == endings.size
    for i, warning in run.stderr.lines() { expect warning.ends_with(endings[i]) }
  })
}

test "a reader that goes away ends the tool quietly" with scenarios {
  with_tool(() => {
    process = start_command("pendulum ada")
    process.close_output()
    expect process.wait_for_exit(1m) == 141
  })
}
