// Comparing with the release that --last names.
import server/scenarios { CommandResult, read_file, run_command, write_file }
import ./machine { append, files_in, refusal, with_empty_disk, with_example, write_source }

const february_preview: Str = embed "expected/february.out"

with scenarios

test "both commands show the differences from the last release" {
  with_example(() => {
    expect run_command("stage january --out r1").exit_code == 1
    first = files_in("r1")
    expect run_command("preview february --last r1") == CommandResult { stdout: february_preview }
    expect run_command("stage february --last r1 --out r2").stdout == february_preview
    expect run_command("preview february --last r2").stdout.ends_with("0 changed, 9 unchanged.\n")
    expect files_in("r1") == first
  })
}

test "a slot that a configuration gains or loses is shown" {
  with_example(() => {
    expect run_command("stage small --out r1").exit_code == 0
    write_file("small/configurations.csv", "configuration,slots\ncar,y\n")
    append("small/deliveries.csv", "b,S,y,f.bin,always,")
    lines = run_command("preview small --last r1").stdout
    expect lines.contains("Added y, f.bin (cba06b57): 1 configuration\n")
    expect lines.contains("Removed x, f.bin (cba06b57): 1 configuration\n")
  })
}

test "a last release that's missing or damaged isn't taken for an empty one" {
  with_example(() => {
    expect run_command("stage small --last r1 --out r2")
      == refusal(["r1/release.json: no such file or folder"])
    write_file("r1/release.json", `{"groups": [], "blocked": ["a", "a"]}`)
    expect run_command("stage small --last r1 --out r2")
      == refusal(["r1/release.json is damaged: a is listed twice"])
    expect files_in("r2").is_empty()
  })
}

test "a name in the last release can't erase lines of the preview" {
  with_example(() => {
    append("small/configurations.csv", "van,x")
    expect run_command("stage small --out r1").exit_code == 0
    record = read_file("r1/release.json") else panic("it was staged")
    write_file(
      "r1/release.json",
      record.replace("van", `van\u001b[2J`).replace("f.bin", `f\u001b[2J`),
    )
    preview = run_command("preview small --last r1").stdout
    expect preview.ends_with("3 changed, 0 unchanged.\n") and not preview.contains("\u{1b}")
  })
}

test "a release isn't staged inside the last one" {
  with_example(() => {
    expect run_command("stage small --out r1").exit_code == 0
    expect run_command("stage small --last r1 --out r1/r2")
      == refusal(["r1/r2 is inside the last release"])
  })
}

fn write_engine_and_maps(folder: Str, rows: Str) {
  write_source(folder, "configuration,market,slots\n{rows}", [
    "e,Motorix,engine,e.hex,always,",
    "n,Carta,nav,n.bin,always,",
  ])
  write_file("{folder}/e.hex", "engine\n")
  write_file("{folder}/n.bin", "maps\n")
}

test "changes are shown for each configuration, even if the folders stay the same" {
  with_empty_disk(() => {
    write_engine_and_maps("first", "de,DE,engine\nus,US,engine nav\nfr,FR,engine\n")
    first = """
      Folder set-984782f30e743001: 2 configurations
        files: engine/e.hex
        shared options: none
        configurations: de, fr

      Folder set-f08d02b43b000362: 1 configuration
        files: engine/e.hex, nav/n.bin
        shared options: market = US
        configurations: us

      3 configurations: 3 ready in 2 folders, 0 blocked.
      No --last release was given, so nothing was compared.

      """
    expect run_command("stage first --out r1")
      == CommandResult { stdout: first, stderr: "stager: staged 2 folders in r1\n" }

    write_engine_and_maps("second", "de,DE,engine nav\nus,US,engine\njp,JP,engine\n")
    second = """
      Folder set-f08d02b43b000362: 1 configuration
        files: engine/e.hex, nav/n.bin
        shared options: market = DE
        configurations: de

      Folder set-984782f30e743001: 2 configurations
        files: engine/e.hex
        shared options: none
        configurations: us, jp

      Added nav, n.bin (b992b43d): 1 configuration
        when: market = DE
        shared options: market = DE
        configurations: de

      Removed nav, n.bin (b992b43d): 1 configuration
        when: market = US
        shared options: market = US
        configurations: us

      Was not listed, now ready: 1 configuration
        when: market = JP
        shared options: market = JP
        configurations: jp

      Was ready, now not listed: 1 configuration
        configurations: fr

      3 configurations: 3 ready in 2 folders, 0 blocked.
      Since the last release: 4 changed, 0 unchanged.

      """
    expect run_command("preview second --last r1") == CommandResult { stdout: second }
    expect run_command("stage second --last r1 --out r1/next")
      == refusal(["r1/next is inside the last release"])
    expect files_in("r1/next").is_empty()
  })
}
