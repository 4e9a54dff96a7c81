// These tests run the real main on a simulated machine.
import server/scenarios { CommandResult, read_file, remove_file, run_command, write_file }

const example = embed "../example/"
const january_preview: Str = embed "../test/january.out"

fn with_example(scene: fn()) { scenarios.run(main, autostart: false, files: example, scene) }

fn append(path: Str, row: Str) {
  write_file(path, ((read_file(path) else panic("the example has this file")).bytes) + "{row}\n")
}

fn refusal(message: Str) -> CommandResult {
  CommandResult { exit_code: 2, stderr: "stager: {message}\n" }
}

test "a preview shows the folders, the gaps and the overlaps" with scenarios {
  with_example(() => {
    expect run_command("preview january") == CommandResult { exit_code: 1, stdout: january_preview }
  })
}

test "a delivery that fits nobody is pointed out" with scenarios {
  with_example(() => {
    write_file("january/unbuilt.csv", "option,value\nmarket,KR\n")
    append("january/deliveries.csv", "typo,Lumen,ligths,lumen/left.cfg,always,")
    append("january/deliveries.csv", "korea,Lumen,lights,lumen/left.cfg,market = KR,")
    expect run_command("preview january").stdout.lines().filter(line => line.starts_with("Unused"))
      == [
        "Unused delivery typo (Lumen): no configuration needs ligths",
        "Unused delivery korea (Lumen): no configuration that needs lights meets its condition",
      ]
  })
}

test "a long list is shortened, unless --all is given" with scenarios {
  with_example(() => {
    for n in 1..=9 {
      append("january/configurations.csv", "v{n},DE,left,no,engine")
    }

    expect run_command("preview january").stdout.contains("v7, v8 and 1 more (see --all)\n")
    expect run_command("preview january --all").stdout.contains("v7, v8, v9\n")
  })
}

test "a missing input is an error, and not a gap" with scenarios {
  with_example(() => {
    expect run_command("preview june") == refusal("june: no such file or folder")
    remove_file("january/lumen/left.cfg")
    expect run_command("preview january")
      == refusal("deliveries.csv:3: january/lumen/left.cfg: no such file or folder")
    write_file("january/configurations.csv", "configuration,slots\n")
    expect run_command("preview january")
      == refusal("configurations.csv:1: no configuration is listed")
  })
}

test "a delivery has to be a file inside the source folder" with scenarios {
  path = each("../secret", "/secret", "lumen/../../secret", "lumen", "lumen/")
  with_example(() => {
    write_file("secret", "key")
    append("january/deliveries.csv", "odd,Lumen,lights,{path},always,")
    outcome = run_command("preview january")
    expect outcome.exit_code == 2 and outcome.stderr.starts_with("stager: deliveries.csv:8: ")
  })
}
