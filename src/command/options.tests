// Options that are missing, repeated or can't go together.
import server/scenarios { CommandResult, run_command, write_file }
import ../helpers/csv_files { storms_header }
import ../main { files, with_inputs }
import ./samples { one_pier, port_and_farm, shared_layers }

fn given_twice(option: Str) -> CommandResult {
  CommandResult { exit_code: 2, stderr: "stormloss: {option} was given twice (see --help)\n" }
}

test "a missing file or option exits with 2" with scenarios {
  with_inputs(port_and_farm, () => {
    expect run_command("{files}.csv --years 10")
      == CommandResult { exit_code: 2, stderr: "stormloss: storms.csv: no such file or folder\n" }
    expect run_command(files).exit_code == 2
    expect run_command("{files} --years 0").exit_code == 2
  })
}

test "--pricing can't go with --ledger" with scenarios {
  with_inputs(shared_layers, () => {
    both = run_command("{files} --years 8 --ledger --pricing{each("", " --rarity 9")}")
    expect both.exit_code == 2 and both.stdout == ""
    expect both.stderr.contains("--ledger and --pricing can't be used together")
  })
}

test "--pricing checks the report's options and then ignores them, as --ledger does"
    with scenarios {
  with_inputs(shared_layers, () => {
    command = "{files} --years 8 {each("--ledger", "--pricing")}"
    expect run_command("{command} --rarity 4 --rank-by owner --top 0") == run_command(command)
    expect run_command("{command} {each("--rarity 9", "--rank-by nobody", "--top -1")}").exit_code
      == 2
  })
}

test "a second --storms or --years doesn't replace the first" with scenarios {
  with_inputs(one_pier, () => {
    write_file("more", "{storms_header}\nBea,2,200,25,-80,150,30\n")
    expect run_command("{files} --years 2 --storms more") == given_twice("--storms")
    expect run_command("{files} --years 2 --ledger --years {each(2, 3)}") == given_twice("--years")
  })
}

test "a flag can't be given twice, but -h can" with scenarios {
  with_inputs(one_pier, () => {
    expect run_command("{files} --years 1 --per-year --per-year") == given_twice("--per-year")
    expect run_command("--help --help") == given_twice("--help")

    help = run_command("--help")
    expect help.exit_code == 0 and run_command(each("-h -h", "-h --help")) == help
  })
}

test "no option in the help but --rarity may be given twice, even with the same value"
    with scenarios {
  with_inputs(one_pier, () => {
    required = "{files} --years 2"
    options = run_command("--help").stdout
      .lines()
      .filter(line => line.starts_with("  --"))
      .map(line => line.words().list().map(word => Text(word)))
    expect options.size >= 12
    joint = each(" ", "=")
    for words in options {
      option = words[0]
      value = match words[1] {
        "PATH" => option.trim_prefix("--")
        "N" => "2"
        "NAME" => "owner"
        else => ""
      }

      once = if value.is_empty() { option } else { "{option}{joint}{value}" }
      command = if required.contains(option) { required } else { "{once} {required}" }
      alone = run_command(command)
      expect alone.exit_code == 0
      expect run_command("{command} {once}")
        == if option == "--rarity" { alone } else { given_twice(option) }
    }
  })
}
