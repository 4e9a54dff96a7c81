// Releases with no folders for the slots.
import server/scenarios { CommandResult, run_command, write_file }
import ./machine { expect_refused, files_in, refusal, with_example, write_source }
import ./paragraphs { paragraphs_of }

const flat_first_preview: Str = embed "expected/flat-first.out"
const flat_second_preview: Str = embed "expected/flat-second.out"

with scenarios

// Writes the sources first/ and second/. In the second, America gets a new engine file, and Japan
// has a gap.
fn write_first_and_second() {
  configurations = """
    configuration,market,drive,heated_seats,slots
    de-base,DE,left,no,engine lights
    us-base,US,left,no,engine lights
    de-comfort,DE,left,yes,engine lights seats
    jp-comfort,JP,right,yes,engine lights seats
    """
  write_source("first", configurations, [
    "engine-1,Motorix,engine,motorix/engine-1.hex,always,,",
    "lights-left,Lumen,lights,lumen/left.cfg,drive = left,,",
    "lights-right,Lumen,lights,lumen/right.cfg,drive = right,,",
    "seats-1,Sedia,seats,sedia/heat.cfg,heated_seats,,",
  ])
  write_source("second", configurations, [
    "engine-1,Motorix,engine,motorix/engine-1.hex,always,,",
    "lights-left,Lumen,lights,lumen/left.cfg,drive = left,,",
    "lights-right,Lumen,lights,lumen/right.cfg,drive = right,,",
    "seats-1,Sedia,seats,sedia/heat.cfg,heated_seats except market = JP,,",
    "engine-2,Motorix,engine,motorix/engine-2.hex,market = US,engine-1,",
  ])
}

test "--flat previews and stages each file directly in its set's folder" {
  with_example(() => {
    write_first_and_second()
    expect run_command("preview first --flat") == CommandResult { stdout: flat_first_preview }
    expect run_command("stage first --flat --out r1")
      == CommandResult { stdout: flat_first_preview, stderr: "stager: staged 3 folders in r1\n" }

    expect files_in("r1/set-cc81241faae69df3") == [
      ("engine-1.hex", "motorix/engine-1.hex\n"),
      ("heat.cfg", "sedia/heat.cfg\n"),
      ("right.cfg", "lumen/right.cfg\n"),
    ]
    expect files_in("r1").size == 10
    expect run_command("stage second --flat --out r1")
      == refusal(["r1 already exists, and a release is never overwritten"])
  })
}

test "a flat release can be the last one, for a run with either layout" {
  with_example(() => {
    write_first_and_second()
    expect run_command("stage first --flat --out r1").exit_code == 0
    outcome = run_command("preview first --last r1")
    expect outcome.exit_code == 0
    expect outcome.stdout
      == flat_first_preview
        .replace("engine-1.hex, ", "engine/engine-1.hex, lights/")
        .replace("heat.cfg", "seats/heat.cfg")
        .replace(
          "No --last release was given, so nothing was compared.",
          "Since the last release: 0 changed, 4 unchanged.",
        )
    expect run_command("stage second --last r1 --out r2 --flat") == CommandResult {
      exit_code: 1,
      stdout: flat_second_preview,
      stderr: "stager: staged 3 folders in r2\n",
    }
  })
}

test "--flat keeps the files in their slots' order, and isn't a change" {
  with_example(() => {
    write_source("s", "configuration,market,slots\nde,DE,sw cal\nfr,FR,cal sw\nus,US,sw cal\n", [
      "sw-1,Motorix,sw,drop/2027/app v1.hex,always,,cal-eu",
      "cal-eu,Motorix,cal,zone-eu.cal,market != US,,",
      "cal-us,Tarato,cal,zone-us.cal,market = US,,",
    ])
    rest = """
        shared options: none
        configurations: de, fr

      Mismatch between sw and cal: 1 configuration blocked
        delivery: sw-1 (Motorix)
        works with: cal-eu (Motorix)
        would get: cal-us (Tarato)
        when: market = US
        shared options: market = US
        configurations: us

      3 configurations: 2 ready in 1 folder, 1 blocked.
      """
    heading = "Folder set-7fa416f970f8e46b: 2 configurations"
    expect run_command("stage s --out r1") == CommandResult {
      exit_code: 1,
      stdout: "{heading}\n  files: cal/zone-eu.cal, sw/app v1.hex\n{rest}\n"
        + "No --last release was given, so nothing was compared.\n",
      stderr: "stager: staged 1 folder in r1\n",
    }

    expect run_command("preview s --flat --last r1") == CommandResult {
      exit_code: 1,
      stdout: "{heading}\n  files: zone-eu.cal, app v1.hex\n{rest}\n"
        + "Since the last release: 0 changed, 3 unchanged.\n",
    }
  })
}

fn clash(details: Str) -> Text { "--flat needs different file names, but {details}" }

test "--flat refuses two files of one name in a set, whatever their bytes" {
  other = each("lumen/app.hex", "motorix/app.hex")
  with_example(() => {
    write_source("s", "configuration,slots\nbase,engine\nlit,engine lights\n", [
      "engine-1,Motorix,engine,motorix/app.hex,always,,",
      "lights-1,Lumen,lights,{other},always,,",
    ])
    expect_refused("s --flat", [clash("engine and lights both get app.hex in lit")])
    expect run_command("stage s --out r1").exit_code == 0
  })
}

test "--flat refuses two names that a station's disk would take for one" {
  (name, other) = each(("App.hex", "app.hex"), ("\u{e9}.hex", "e\u{301}.hex"))
  with_example(() => {
    write_source("s", "configuration,market,slots\nde,DE,engine lights\n", [
      "engine-1,Motorix,engine,motorix/{name},always,,",
      "lights-1,Lumen,lights,lumen/{other},always,,",
    ])
    expect_refused("s --flat", [clash("engine gets {name} and lights gets {other} in de")])
    expect run_command("stage s --out r1").exit_code == 0
  })
}

test "names that differ by case make different sets, and an accent still tells two apart" {
  with_example(() => {
    configurations = """
      configuration,wheels,slots
      small,"17""",engine lights seats
      bare,-,engine lights seats
      """
    write_source("s", configurations, [
      "engine-1,Motorix,engine,a/App.hex,wheels != '-',,",
      "engine-2,Motorix,engine,b/app.hex,wheels = '-',,",
      "lights-1,Lumen,lights,lumen/e.hex,always,,",
      "seats-1,Sedia,seats,sedia/é.hex,always,,",
    ])
    for path in ["a/App.hex", "b/app.hex"] { write_file("s/{path}", "same\n") }
    write_file("s/lumen/Options.csv", "a supplier's own sheet\n")
    preview = """
      Folder set-b5b2f4fc7f2a4a6b: 1 configuration
        files: App.hex, e.hex, é.hex
        shared options: wheels = 17"
        configurations: small

      Folder set-7ca34561127c1148: 1 configuration
        files: app.hex, e.hex, é.hex
        shared options: wheels = -
        configurations: bare

      2 configurations: 2 ready in 2 folders, 0 blocked.
      No --last release was given, so nothing was compared.

      """
    expect run_command("stage s --flat --out r1")
      == CommandResult { stdout: preview, stderr: "stager: staged 2 folders in r1\n" }
    expect files_in("r1/set-b5b2f4fc7f2a4a6b").map(file => file.0) == ["App.hex", "e.hex", "é.hex"]
  })
}

test "one run reports every clash, and each just once" {
  with_example(() => {
    write_source("s", "configuration,slots\none,a c\ntwo,a c\nthree,a b c d e\n", [
      "a,S,a,a/f,always,,",
      "b,S,b,b/g,always,,",
      "c,S,c,c/f,always,,",
      "d,S,d,d/g,always,,",
      "e,S,e,e/f,always,,",
    ])
    expect_refused("s --flat", [
      clash("a and c both get f in one"),
      clash("b and d both get g in three"),
      clash("a and e both get f in three"),
    ])
  })
}

test "a name only clashes with the same name in a set that's staged" {
  with_example(() => {
    write_source("s", "configuration,slots\none,x z\ntwo,y\nblocked,x y gap\n", [
      "x-1,S,x,x/f,always,,",
      "y-1,S,y,y/f,always,,",
      "z-1,S,z,z/f,always,,",
      "z-2,S,z,z/g,always,z-1,",
    ])
    outcome = run_command("stage s --flat --out r1")
    expect outcome.exit_code == 1
    folders = paragraphs_of(outcome.stdout)[..2].map(each => "{each.title.trim_prefix("Folder ")}")
    expect files_in("r1/{folders[0]}") == [("f", "x/f\n"), ("g", "z/g\n")]
    expect files_in("r1/{folders[1]}") == [("f", "y/f\n")]
  })
}
