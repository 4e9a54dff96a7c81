// What a preview says of one source.
import server/scenarios { CommandResult, run_command, write_file }
import ./machine { append, files_in, january_preview, only_group, with_example, write_source }

with scenarios

test "a preview shows the folders, the gaps and the overlaps" {
  with_example(() => {
    expect run_command("preview january") == CommandResult { exit_code: 1, stdout: january_preview }
  })
}

test "gaps and overlaps are listed by slot" {
  with_example(() => {
    append("small/configurations.csv", "van,z\nbus,y z")
    expect run_command("preview small").stdout.lines().filter(line => line.starts_with("Gap"))
      == ["Gap in y: 1 configuration blocked", "Gap in z: 2 configurations blocked"]
  })
}

test "a delivery that fits nobody is pointed out" {
  with_example(() => {
    write_file("january/unbuilt.csv", "option,value\nmarket,KR\n")
    append("january/deliveries.csv", "typo,Lumen,ligths,lumen/left.cfg,always,")
    append("january/deliveries.csv", "korea,Lumen,lights,lumen/left.cfg,market = KR,")
    expect run_command("preview january").stdout.lines().filter(line => line.starts_with("Unused"))
      == [
        "Unused delivery typo (Lumen): no configuration needs ligths",
        "Unused delivery korea (Lumen): no configuration that needs lights meets its condition",
      ]
  })
}

test "each empty delivery is pointed out, between the unused ones and the gaps" {
  with_example(() => {
    configurations =
      "configuration,market,slots\nde-base,DE,lights\njp-base,JP,lights\nus-base,US,lights\n"
    write_source("small", configurations, [
      "lights-de,Lumen,lights,lumen/de.cfg,market = DE,",
      "lights-japan,Hikari,lights,japan.cfg,market = JP,",
      "seats-1,Sedia,seats,seats.cfg,always,",
    ])
    write_file("small/lumen/de.cfg", "")
    write_file("small/japan.cfg", "japan\n")
    write_file("small/seats.cfg", "")
    preview = """
      Folder set-c7e98e6256ed99d0: 1 configuration
        files: lights/de.cfg
        shared options: market = DE
        configurations: de-base

      Folder set-8b9c2f4737b390bf: 1 configuration
        files: lights/japan.cfg
        shared options: market = JP
        configurations: jp-base

      Unused delivery seats-1 (Sedia): no configuration needs seats

      Empty delivery lights-de (Lumen): lumen/de.cfg has no bytes

      Empty delivery seats-1 (Sedia): seats.cfg has no bytes

      Gap in lights: 1 configuration blocked
        when: market = US
        shared options: market = US
        configurations: us-base

      3 configurations: 2 ready in 2 folders, 1 blocked.
      No --last release was given, so nothing was compared.

      """
    expect run_command("preview small") == CommandResult { exit_code: 1, stdout: preview }
  })
}

test "an empty file is staged, and pointed out for each row that names it" {
  with_example(() => {
    write_source("small", "configuration,slots\ncar,x\n", [
      "c,S,x,f.bin,always,a b",
      "b,S,x,blank.bin,always,",
      "a,T,x,f.bin,always,",
    ])
    write_file("small/f.bin", "")
    write_file("small/blank.bin", "\n")
    outcome = run_command("stage small --out r1")
    expect outcome.exit_code == 0
    expect outcome.stdout.lines().filter(line => line.starts_with("Empty"))
      == ["Empty delivery c (S): f.bin has no bytes", "Empty delivery a (T): f.bin has no bytes"]
    expect files_in("r1/{only_group("r1").folder}") == [("x/f.bin", "")]
  })
}

test "300 listed markets don't keep three built ones out of a `when`" {
  sheet = each("options.csv", "unbuilt.csv")
  with_example(() => {
    configurations = "configuration,market,slots\nde,DE,lights\njp,JP,lights\nus,US,lights\n"
    write_source("small", configurations, [
      "lights-1,Lumen,lights,lights.cfg,always except market = JP,",
    ])
    unbuilt = List.filled_by(297, at => "market,M{at + 1}\n").join("")
    write_file("small/{sheet}", "option,value\nmarket,DE\nmarket,JP\nmarket,US\n{unbuilt}")
    preview = """
      Folder set-e4fccb115dd81a24: 2 configurations
        files: lights/lights.cfg
        shared options: none
        configurations: de, us

      Gap in lights: 1 configuration blocked
        when: market = JP
        shared options: market = JP
        configurations: jp

      3 configurations: 2 ready in 1 folder, 1 blocked.
      No --last release was given, so nothing was compared.

      """
    expect run_command("preview small") == CommandResult { exit_code: 1, stdout: preview }
  })
}

test "a long list is shortened, unless --all is given" {
  with_example(() => {
    for n in 1..=8 {
      append("january/configurations.csv", "v{n},DE,left,no,engine")
    }

    expect run_command("preview january").stdout.contains("v7, v8\n")
    append("january/configurations.csv", "v9,DE,left,no,engine")
    expect run_command("preview january").stdout.contains("v7, v8 and 1 more (see --all)\n")
    expect run_command("preview january --all").stdout.contains("v7, v8, v9\n")
  })
}
