// Files that are replaced while the command runs.
import io
import random
import sim
import server/scenarios { CommandResult, run_command, write_file }
import ../helpers/csv_files { sites_header }
import ../main { files, text_of, with_files, with_inputs }
import ../model { World }
import ./samples { one_pier }

// Runs `command` again and again, and puts `after` in place of `before` at each of its file
// operations in turn. Each run has to do just what it does with one of them alone, or else end as
// `stop` does.
fn expect_one_version(
  command: Str,
  file: Str,
  before: Str,
  after: Str,
  is_renamed: Bool,
  stop: CommandResult? = none,
) {
  allowed = [before, after].map(text => {
    write_file("./{file}", text)
    run_command(command)
  })

  var operation = 1
  loop {
    write_file("./{file}", before)
    write_file("replacement", after)
    (found, replaced) = sim.pause_at_file_operation(
      operation,
      1m,
      () => run_command(command),
      _ => if is_renamed {
        io.rename("replacement", "./{file}") catch _ { panic("the test wrote it") }
      } else {
        write_file("./{file}", after)
      },
    )

    expect allowed.has(found) or found == stop
    if replaced is none { break }
    operation += 1
  }

  expect operation > 1
}

test "sites that are replaced during a run aren't counted twice" with scenarios {
  with_inputs(one_pier, () => {
    good = text_of("sites")
    twice = "{good}{each("Pier", " Pier")},Acme,25,-80,1000,wood\nA,Acme,25,-80,1,wood\n"
    expect_one_version("{files} --years 1", "sites", twice, good, is_renamed: each(true, false))
  })
}

test "whichever input is replaced, and whenever, a run sees one whole version of it" (seed: u32)
    with scenarios {
  var rng = random.new(seed)
  world = World.draw(edit rng)
  command = "{files} --years {world.years}{["", " --ledger", " --pricing"][rng.below(3)]}"
  texts = world.files(edit rng)
  with_files(texts, () => {
    // The other version lacks the last line, has it twice, or has it again after a space.
    (file, text) = texts[each(0..5)]
    last = text.lines().last() else panic("there's a header")
    other = [Text(text.trim_suffix(last)), "{text}\n{last}", "{text}\n {last}"][rng.below(3)]
    (before, after) = if rng.below(2) == 0 { (other, text) } else { (text, other) }
    expect_one_version(command, file, before, after, is_renamed: rng.below(2) == 0)
  })
}

test "a file that's both the sites and the policies isn't old for one and new for the other"
    with scenarios {
  with_inputs(one_pier, () => {
    header = "{sites_header},deductible,limit"
    sites_path = each("both", "./both")
    expect_one_version(
      "--sites {sites_path} --policies both --curves curves --layers layers --storms storms --years 1",
      "both",
      "{header}\nPier,Acme,25,-80,1000,wood,100,10000",
      "{header}\nPier,{each("Acme", "Birch")},25,-80,2000,wood,300,10000",
      is_renamed: true,
      stop: CommandResult {
        exit_code: 2,
        stderr: "stormloss: {sites_path}: it has changed since it was read\n",
      },
    )
  })
}
