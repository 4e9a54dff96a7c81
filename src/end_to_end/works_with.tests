// Deliveries that only work with certain others.
import server/scenarios { CommandResult, read_file, run_command }
import ../releases { Release }
import ./machine { append, expect_refused, with_example, write_source }
import ./paragraphs { paragraphs_of }

const trailer_matched_preview: Str = embed "expected/trailer-matched.out"
const trailer_mismatched_preview: Str = embed "expected/trailer-mismatched.out"
const trailer_mended_preview: Str = embed "expected/trailer-mended.out"

with scenarios

test "a wrong name in works_with is refused, even in a row that's unused" {
  configurations = "configuration,market,slots\nde,DE,sw cal\n"
  with_example(() => {
    write_source("small", configurations, [
      "sw-1,Motorix,sw,sw.hex,always,,Cal-1",
      "cal-1,Motorix,cal,one.cal,always,,",
    ])
    expect_refused("small", ["deliveries.csv:2: it works with Cal-1, which isn't listed"])

    write_source("small", configurations, [
      "sw-1,Motorix,sw,sw-1.hex,always,,",
      "cal-1,Motorix,cal,one.cal,always,,",
      "sw-2,Motorix,sw,sw-2.hex,market != DE,,cal-1;sw-1",
    ])
    expect_refused("small", [
      "deliveries.csv:4: it works with sw-1, which is for its own slot (sw)",
    ])
  })
}

test "a typo in a partner's slot doesn't turn works_with off" {
  with_example(() => {
    write_source("small", "configuration,market,slots\nde,DE,sw cal\n", [
      "cal-1,Motorix,cal,cal-1.cal,always,,",
      "sw-2,Motorix,sw,sw-2.hex,always,,cal-2",
      "cal-2,Motorix,Cal,cal-2.cal,always,,",
    ])
    expect_refused("small", [
      "deliveries.csv:3: it works with cal-2, which is for a slot that no configuration needs (Cal)",
    ])
  })
}

test "a partner needn't fit anyone, and a row for a slot that nobody needs may name any" {
  with_example(() => {
    write_source("s", "configuration,market,slots\nde,DE,sw cal\nus,US,sw\n", [
      "sw-1,Motorix,sw,sw-1.hex,always,,cal-1 cal-us",
      "cal-1,Motorix,cal,cal-1.cal,market = DE,,",
      "cal-us,Tarato,cal,cal-us.cal,market = US,,",
      "tow-sw,Hako,tow,tow.hex,always,,tow-cal sw-1",
      "tow-cal,Hako,towcal,tow.cal,always,,",
    ])
    preview = """
      Folder set-f1adfbc3fb02f69d: 1 configuration
        files: cal/cal-1.cal, sw/sw-1.hex
        shared options: market = DE
        configurations: de

      Folder set-d2b2141c420d7416: 1 configuration
        files: sw/sw-1.hex
        shared options: market = US
        configurations: us

      Unused delivery cal-us (Tarato): no configuration that needs cal meets its condition

      Unused delivery tow-sw (Hako): no configuration needs tow

      Unused delivery tow-cal (Hako): no configuration needs towcal

      2 configurations: 2 ready in 2 folders, 0 blocked.
      No --last release was given, so nothing was compared.

      """
    expect run_command("preview s") == CommandResult { stdout: preview }
  })
}

test "new software isn't staged with the old calibration" {
  with_example(() => {
    configurations = """
      configuration,market,engine,slots
      de-15,DE,P15,sw cal
      us-15,US,P15,sw cal
      de-20,DE,P20,sw cal
      us-20,US,P20,sw cal
      ca-20,CA,P20,sw cal
      jp-20,JP,P20,sw cal
      """
    write_source("s", configurations, [
      "sw-1,Motorix,sw,sw-1.hex,always,,cal-1",
      "sw-2,Motorix,sw,sw-2.hex,engine = P20,sw-1,cal-3 cal-2 cal-3",
      "cal-1,Motorix,cal,cal-1.cal,always,,",
      "cal-2,Motorix,cal,cal-2.cal,engine = P20 and market = DE,cal-1,",
      "cal-3,Tarato,cal,cal-3.cal,engine = P20 and market = JP,cal-1,",
    ])
    preview = """
      Folder set-f1adfbc3fb02f69d: 2 configurations
        files: cal/cal-1.cal, sw/sw-1.hex
        shared options: engine = P15
        configurations: de-15, us-15

      Folder set-da1e7c4f02eb005e: 1 configuration
        files: cal/cal-2.cal, sw/sw-2.hex
        shared options: market = DE, engine = P20
        configurations: de-20

      Folder set-3041a3e2e6a4d637: 1 configuration
        files: cal/cal-3.cal, sw/sw-2.hex
        shared options: market = JP, engine = P20
        configurations: jp-20

      Mismatch between sw and cal: 2 configurations blocked
        delivery: sw-2 (Motorix)
        works with: cal-2 (Motorix), cal-3 (Tarato)
        would get: cal-1 (Motorix)
        when: market in (US, CA) and engine = P20
        shared options: engine = P20
        configurations: us-20, ca-20

      6 configurations: 4 ready in 3 folders, 2 blocked.
      No --last release was given, so nothing was compared.

      """
    expect run_command("preview s") == CommandResult { exit_code: 1, stdout: preview }
  })
}

test "a gap or an overlap only hides a mismatch in its own slot" {
  with_example(() => {
    configurations = """
      configuration,market,slots
      de,DE,sw cal nav
      fr,FR,sw cal nav
      us,US,sw cal nav
      jp,JP,sw cal nav
      """
    write_source("s", configurations, [
      `sw-1,Motorix,sw,sw.hex,always,,"nav-1, cal-eu"`,
      `cal-eu,Motorix,cal,eu.cal,"market in (DE, FR)",,`,
      "cal-fr,Tarato,cal,fr.cal,market = FR,,",
      "cal-jp,Tarato,cal,eu.cal,market = JP,,",
      "nav-1,Carta,nav,nav.bin,market != JP,,",
    ])
    preview = """
      Folder set-f923153782064063: 1 configuration
        files: cal/eu.cal, nav/nav.bin, sw/sw.hex
        shared options: market = DE
        configurations: de

      Overlap in cal: 1 configuration blocked
        deliveries: cal-eu (Motorix), cal-fr (Tarato)
        when: market = FR
        shared options: market = FR
        configurations: fr

      Gap in cal: 1 configuration blocked
        when: market = US
        shared options: market = US
        configurations: us

      Gap in nav: 1 configuration blocked
        when: market = JP
        shared options: market = JP
        configurations: jp

      Mismatch between sw and cal: 1 configuration blocked
        delivery: sw-1 (Motorix)
        works with: cal-eu (Motorix)
        would get: cal-jp (Tarato)
        when: market = JP
        shared options: market = JP
        configurations: jp

      4 configurations: 1 ready in 1 folder, 3 blocked.
      No --last release was given, so nothing was compared.

      """
    expect run_command("preview s") == CommandResult { exit_code: 1, stdout: preview }
  })
}

test "a mismatch keeps a configuration out of one release, until it's mended" {
  configurations = """
    configuration,market,tow,slots
    de-base,DE,no,body
    de-tow,DE,yes,body trailer
    us-base,US,no,body
    us-tow,US,yes,body trailer
    """
  with_example(() => {
    write_source("matched", configurations, [
      "trailer-1,Remora,trailer,trailer-1.hex,tow,,body-1",
      "body-1,Corpo,body,body-1.hex,always,,trailer-1",
    ])
    expect run_command("stage matched --out r1") == CommandResult {
      stdout: trailer_matched_preview,
      stderr: "stager: staged 2 folders in r1\n",
    }

    write_source("mismatched", configurations, [
      "trailer-1,Remora,trailer,trailer-1.hex,tow,,body-1",
      "trailer-2,Remora,trailer,trailer-2.hex,tow and market = US,trailer-1,body-2",
      "body-1,Corpo,body,body-1.hex,always,,trailer-1",
      "body-2,Corpo,body,body-2.hex,market = US and not tow,body-1,trailer-2",
    ])
    expect run_command("stage mismatched --last r1 --out r2") == CommandResult {
      exit_code: 1,
      stdout: trailer_mismatched_preview,
      stderr: "stager: staged 3 folders in r2\n",
    }

    expect read_file("r2/index.csv") == """
      configuration,folder
      de-base,set-a0a693ec3c5a877c
      de-tow,set-bfe60b3c9df229cc
      us-base,set-0be13cbb2f1465a2

      """
    expect Release.decode(read_file("r2/release.json") else panic("it was staged")).blocked
      == ["us-tow"]

    write_source("mended", configurations, [
      "trailer-1,Remora,trailer,trailer-1.hex,tow,,body-1",
      "trailer-2,Remora,trailer,trailer-2.hex,tow and market = US,trailer-1,body-2",
      "body-1,Corpo,body,body-1.hex,always,,trailer-1",
      "body-2,Corpo,body,body-2.hex,market = US,body-1,trailer-2",
    ])
    expect run_command("preview mended --last r2")
      == CommandResult { stdout: trailer_mended_preview }
  })
}

test "a delivery's mismatches are in the sheet's order, and pick from those with both slots" {
  with_example(() => {
    configurations = "configuration,market,slots\nus,US,x y\njp,JP,x y\nus-x,US,x\njp-y,JP,y\n"
    write_source("s", configurations, [
      "japan,S,y,f,market = JP,,",
      "america,S,y,f,market = US,,",
      "unused,S,y,f,not always,,",
      "a,S,x,f,always,,unused",
    ])
    shown = paragraphs_of(run_command("preview s").stdout)
    expect shown.filter_map(each => "{try each.details.get("would get")}: {each.details["when"]}")
      == ["japan (S): market = JP", "america (S): market = US"]
  })
}

test "a long list of what a delivery works with is shortened too" {
  with_example(() => {
    write_source("s", "configuration,slots\ncar,x y\n", [
      "a,S,x,f,always,,v9 v8 v7 v6 v5 v4 v3 v2 v1",
      "b,S,y,f,always,,",
    ])
    for n in 1..=9 { append("s/deliveries.csv", "v{n},S,y,f,not always,,") }
    first = "works with: v1 (S), v2 (S), v3 (S), v4 (S), v5 (S), v6 (S), v7 (S), v8 (S)"
    expect run_command("preview s").stdout.contains("{first} and 1 more (see --all)\n")
    expect run_command("preview s --all").stdout.contains("{first}, v9 (S)\n")
  })
}
