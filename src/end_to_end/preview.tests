// What a preview says of one source.
import server/scenarios { CommandResult, run_command, write_file }
import ./machine {
  append, files_in, january_preview, only_group, with_empty_disk, with_example, write_source,
}

with scenarios

test "a preview shows the folders, the gaps and the overlaps" {
  with_example(() => {
    expect run_command("preview january") == CommandResult { exit_code: 1, stdout: january_preview }
  })
}

test "gaps and overlaps are listed by slot" {
  with_example(() => {
    append("small/configurations.csv", "van,z\nbus,y z")
    expect run_command("preview small").stdout.lines().filter(line => line.starts_with("Gap"))
      == ["Gap in y: 1 configuration blocked", "Gap in z: 2 configurations blocked"]
  })
}

test "a delivery that fits nobody is pointed out" {
  with_example(() => {
    write_file("january/unbuilt.csv", "option,value\nmarket,KR\n")
    append("january/deliveries.csv", "typo,Lumen,ligths,lumen/left.cfg,always,")
    append("january/deliveries.csv", "korea,Lumen,lights,lumen/left.cfg,market = KR,")
    expect run_command("preview january").stdout.lines().filter(line => line.starts_with("Unused"))
      == [
        "Unused delivery typo (Lumen): no configuration needs ligths",
        "Unused delivery korea (Lumen): no configuration that needs lights meets its condition",
      ]
  })
}

test "each empty delivery is pointed out, between the unused ones and the gaps" {
  with_example(() => {
    configurations =
      "configuration,market,slots\nde-base,DE,lights\njp-base,JP,lights\nus-base,US,lights\n"
    write_source("small", configurations, [
      "lights-de,Lumen,lights,lumen/de.cfg,market = DE,",
      "lights-japan,Hikari,lights,japan.cfg,market = JP,",
      "seats-1,Sedia,seats,seats.cfg,always,",
    ])
    write_file("small/lumen/de.cfg", "")
    write_file("small/japan.cfg", "japan\n")
    write_file("small/seats.cfg", "")
    preview = """
      Folder set-c7e98e6256ed99d0: 1 configuration
        files: lights/de.cfg
        shared options: market = DE
        configurations: de-base

      Folder set-8b9c2f4737b390bf: 1 configuration
        files: lights/japan.cfg
        shared options: market = JP
        configurations: jp-base

      Unused delivery seats-1 (Sedia): no configuration needs seats

      Empty delivery lights-de (Lumen): lumen/de.cfg has no bytes

      Empty delivery seats-1 (Sedia): seats.cfg has no bytes

      Gap in lights: 1 configuration blocked
        when: market = US
        shared options: market = US
        configurations: us-base

      3 configurations: 2 ready in 2 folders, 1 blocked.
      No --last release was given, so nothing was compared.

      """
    expect run_command("preview small") == CommandResult { exit_code: 1, stdout: preview }
  })
}

test "an empty file is staged, and pointed out for each row that names it" {
  with_example(() => {
    write_source("small", "configuration,slots\ncar,x\n", [
      "c,S,x,f.bin,always,a b",
      "b,S,x,blank.bin,always,",
      "a,T,x,f.bin,always,",
    ])
    write_file("small/f.bin", "")
    write_file("small/blank.bin", "\n")
    outcome = run_command("stage small --out r1")
    expect outcome.exit_code == 0
    expect outcome.stdout.lines().filter(line => line.starts_with("Empty"))
      == ["Empty delivery c (S): f.bin has no bytes", "Empty delivery a (T): f.bin has no bytes"]
    expect files_in("r1/{only_group("r1").folder}") == [("x/f.bin", "")]
  })
}

test "300 listed markets don't keep three built ones out of a `when`" {
  sheet = each("options.csv", "unbuilt.csv")
  with_example(() => {
    configurations = "configuration,market,slots\nde,DE,lights\njp,JP,lights\nus,US,lights\n"
    write_source("small", configurations, [
      "lights-1,Lumen,lights,lights.cfg,always except market = JP,",
    ])
    unbuilt = List.filled_by(297, at => "market,M{at + 1}\n").join("")
    write_file("small/{sheet}", "option,value\nmarket,DE\nmarket,JP\nmarket,US\n{unbuilt}")
    preview = """
      Folder set-e4fccb115dd81a24: 2 configurations
        files: lights/lights.cfg
        shared options: none
        configurations: de, us

      Gap in lights: 1 configuration blocked
        when: market = JP
        shared options: market = JP
        configurations: jp

      3 configurations: 2 ready in 1 folder, 1 blocked.
      No --last release was given, so nothing was compared.

      """
    expect run_command("preview small") == CommandResult { exit_code: 1, stdout: preview }
  })
}

test "a long list is shortened, unless --all is given" {
  with_example(() => {
    for n in 1..=8 {
      append("january/configurations.csv", "v{n},DE,left,no,engine")
    }

    expect run_command("preview january").stdout.contains("v7, v8\n")
    append("january/configurations.csv", "v9,DE,left,no,engine")
    expect run_command("preview january").stdout.contains("v7, v8 and 1 more (see --all)\n")
    expect run_command("preview january --all").stdout.contains("v7, v8, v9\n")
  })
}

test "a chain of replacements is one overlap, and two that replace each other are another" {
  with_empty_disk(() => {
    configurations = """
      configuration,market,slots
      de,DE,engine
      us,US,engine
      jp,JP,engine
      fr,FR,engine
      """
    write_source("s", configurations, [
      "e-1,Motorix,engine,e1.hex,always,",
      `e-2,Motorix,engine,e2.hex,"market in (US, JP)",e-1`,
      "e-3,Motorix,engine,e3.hex,market = JP,e-2",
      "fr-a,Motorix,engine,e2.hex,market = FR,e-1 fr-b",
      "fr-b,Tarato,engine,e3.hex,market = FR,e-1;fr-a",
    ])
    write_file("s/e1.hex", "one\n")
    write_file("s/e2.hex", "two\n")
    write_file("s/e3.hex", "three\n")
    preview = """
      Folder set-50f917206b58dc8b: 1 configuration
        files: engine/e1.hex
        shared options: market = DE
        configurations: de

      Folder set-697714dd8daf8075: 1 configuration
        files: engine/e2.hex
        shared options: market = US
        configurations: us

      Overlap in engine: 1 configuration blocked
        deliveries: e-1 (Motorix), e-2 (Motorix), e-3 (Motorix)
        when: market = JP
        shared options: market = JP
        configurations: jp

      Overlap in engine: 1 configuration blocked
        deliveries: e-1 (Motorix), fr-a (Motorix), fr-b (Tarato)
        when: market = FR
        shared options: market = FR
        configurations: fr

      4 configurations: 2 ready in 2 folders, 2 blocked.
      No --last release was given, so nothing was compared.

      """
    expect run_command("preview s") == CommandResult { exit_code: 1, stdout: preview }
  })
}

test "identical files share a folder, however the sheets spell their values" {
  with_empty_disk(() => {
    configurations = """
      configuration,market,drive,slots
      c1,DE,left,engine lights
      c2,South Korea,LEFT,engine lights
      c3,DE, Left ,engine lights
      c4,South Korea,left,engine lights
      c5,DE,LEFT,lights;engine
      c6,South Korea, Left ,lights;engine
      c7,DE,left,lights;engine
      c8,South Korea,LEFT,lights;engine
      c9,DE, Left ,lights;engine
      c10,South Korea,left,lights;engine
      """
    write_source("s", configurations, [
      "e,Motorix,engine, e.hex ,always,",
      "l-de,Lumen,lights,lumen/l.cfg,MARKET = de,",
      "l-kr,Hikari,lights,hikari/l.cfg,market = 'south korea',",
    ])
    write_file("s/e.hex", "engine\n")
    write_file("s/lumen/l.cfg", "dip\n")
    write_file("s/hikari/l.cfg", "dip\n")
    preview = """
      Folder set-933aaae7f11eca0d: 10 configurations
        files: engine/e.hex, lights/l.cfg
        shared options: drive = left
        configurations: c1, c2, c3, c4, c5, c6, c7, c8 and 2 more (see --all)

      10 configurations: 10 ready in 1 folder, 0 blocked.
      No --last release was given, so nothing was compared.

      """
    expect run_command("preview s") == CommandResult { stdout: preview }
    expect run_command("preview s --all")
      == CommandResult { stdout: preview.replace(" and 2 more (see --all)", ", c9, c10") }
  })
}
