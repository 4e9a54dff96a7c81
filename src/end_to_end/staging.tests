// What `stage` writes, and that it's written whole or not at all.
import server/scenarios { CommandResult, read_file, run_command, write_file }
import ../helpers
import ./machine {
  append, files_in, january_preview, only_group, refusal, with_empty_disk, with_example,
  write_source,
}

with scenarios

test "staging previews, and then writes a folder for each group and none for the blocked" {
  with_example(() => {
    expect run_command("stage january --out r1") == CommandResult {
      exit_code: 1,
      stdout: january_preview,
      stderr: "stager: staged 3 folders in r1\n",
    }

    expect read_file("r1/index.csv") == """
      configuration,folder
      de-base,set-2a9b747bbb45878c
      us-base,set-2a9b747bbb45878c
      de-comfort,set-8a9701656897278c
      fr-comfort,set-8a9701656897278c
      uk-comfort,set-cba12835c9486143

      """
    expect files_in("r1/set-2a9b747bbb45878c")
      == [("engine/engine-1.hex", ":0100000001FE\n"), ("lights/left.cfg", "dip = right\n")]
    expect files_in("r1").size == 10
  })
}

test "a comma or a quote in a name can't send a vehicle to another folder" {
  with_example(() => {
    append("small/configurations.csv", `"car,set-0 ""GT""",x`)
    expect run_command("stage small --out r1").exit_code == 0
    group = only_group("r1")
    expect group.configurations == ["car", `car,set-0 "GT"`]
    expect read_file("r1/index.csv")
      == "configuration,folder\ncar,{group.folder}\n" + `"car,set-0 ""GT""",` + "{group.folder}\n"
  })
}

test "a file with a wide space in its name isn't taken for one with a plain space" {
  with_example(() => {
    write_file("small/seat 2.bin", "draft")
    write_file("small/seat\u{3000}2.bin", "final")
    append("small/deliveries.csv", "b,S,x,seat\u{3000}2.bin,always,a")
    expect run_command("stage small --out r1").exit_code == 0
    expect files_in("r1/{only_group("r1").folder}") == [("x/seat\u{3000}2.bin", "final")]
  })
}

test "nothing is overwritten, and an empty release isn't staged" {
  with_example(() => {
    write_file("r1/notes", "mine")
    expect run_command("stage january --out r1")
      == refusal(["r1 already exists, and a release is never overwritten"])
    expect files_in("r1") == [("notes", "mine")]

    write_file("january/deliveries.csv", helpers.deliveries_header)
    outcome = run_command("stage january --out r2")
    expect outcome.exit_code == 2 and outcome.stderr.contains("every configuration is blocked")
    expect files_in("r2").is_empty()
  })
}

test "whatever fails, a release is whole or missing" {
  set_time_limit(120s)
  with_example(() => scenarios.check_all_or_nothing("stage small --out r1"))
}

test "two people who stage into one folder don't mix their releases" {
  with_example(
    () => scenarios.check_concurrent("stage small --out r1", "stage january --out r1", busy: [
      "busy",
    ])
  )
}

test "if every configuration is blocked, the preview still says why" {
  with_empty_disk(() => {
    configurations = """
      configuration,market,drive,slots
      de-l,DE,left,nav seats
      de-r,DE,right,nav seats
      jp-l,JP,left,nav seats
      jp-r,JP,right,nav seats
      """
    write_source("s", configurations, [
      "seats-1,Sedia,seats,s.cfg,market = DE and drive = left or market = JP and drive = right,",
    ])
    write_file("s/s.cfg", "heat\n")
    preview = """
      Gap in nav: 4 configurations blocked
        when: always
        shared options: none
        configurations: de-l, de-r, jp-l, jp-r

      Gap in seats: 2 configurations blocked
        when: (market = DE and drive = right) or (market = JP and drive = left)
        shared options: none
        configurations: de-r, jp-l

      4 configurations: 0 ready in 0 folders, 4 blocked.
      No --last release was given, so nothing was compared.

      """
    refused = refusal(["every configuration is blocked, so nothing was staged"])
    expect run_command("stage s --out r") == CommandResult { ..refused, stdout: preview }
    expect files_in("r").is_empty()
  })
}
