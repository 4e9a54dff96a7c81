// Which sources are accepted, and which slips in one are refused.
import unicode
import server/scenarios { CommandResult, remove_file, run_command, write_file }
import ../helpers
import ./machine {
  append, expect_refused, january_preview, refusal, with_empty_disk, with_example, write_source,
}

with scenarios

test "a character that can't be seen doesn't get a vehicle past an exception" {
  with_example(() => {
    append("january/configurations.csv", "us-pasted,US\u{200b},left,yes,seats")
    expect run_command("preview january").stdout.contains("Gap in seats: 3 configurations blocked")
  })
}

// Gives small/ one delivery of lights for Japan and one for the rest, and a list of the markets.
fn write_listed_markets() {
  configurations =
    "configuration,market,drive,slots\nde-base,DE,left,lights\njp-base,JP,right,lights\n"
  write_file("small/options.csv", "option,value\nMarket,kr\nMarket,jp\nMarket,de\n")
  write_source("small", configurations, [
    `lights-world,Lumen,lights,world.cfg,"always except market in (JP, KR)",`,
    "lights-japan,Hikari,lights,japan.cfg,market = JP,",
  ])
  write_file("small/world.cfg", "world\n")
  write_file("small/japan.cfg", "japan\n")
}

test "a condition may name a value that only options.csv has" {
  with_example(() => {
    write_listed_markets()
    preview = """
      Folder set-d052786bab4845cf: 1 configuration
        files: lights/world.cfg
        shared options: market = DE, drive = left
        configurations: de-base

      Folder set-8b9c2f4737b390bf: 1 configuration
        files: lights/japan.cfg
        shared options: market = JP, drive = right
        configurations: jp-base

      2 configurations: 2 ready in 2 folders, 0 blocked.
      No --last release was given, so nothing was compared.

      """
    expect run_command("preview small") == CommandResult { stdout: preview }
  })
}

test "a mistyped market doesn't get a vehicle past an exception" {
  with_example(() => {
    write_listed_markets()
    write_file("small/unbuilt.csv", "option,value\nmarket,JPN\n")
    expect_refused("small", ["unbuilt.csv:2: market = JPN isn't listed in options.csv"])
    append("small/configurations.csv", "jp-comfort,JPN,right,lights")
    expect_refused("small", ["configurations.csv:4: market = JPN isn't listed in options.csv"])
  })
}

fn misnamed(name: Str) -> Text {
  "the source has {name}, but allowed values are only read from options.csv"
}

test "allowed values aren't ignored for being saved as Options.csv" {
  with_example(() => {
    write_source("small", "configuration,market,slots\njp1,JP,x\njp2,JPN,x\n", [
      "world,S,x,f.bin,always except market = JP,",
      "japan,S,x,f.bin,market = JP,",
    ])
    write_file("small/Options.csv", "option,value\nmarket,JP\n")
    expect_refused("small", [misnamed("Options.csv")])
  })
}

test "options.csv is refused in any other case, even as a folder or beside the real one" (
  capitals: [Bool; 11],
  has_long_s: Bool,
  is_folder: Bool,
  has_real_one: Bool,
) {
  letters = if has_long_s { "option\u{17f}.csv" } else { "options.csv" }
  var name = ""
  for at, char in letters.char_list() {
    name.push_char(if capitals[at] { unicode.upper_char(char) } else { char })
  }

  if name == "options.csv" { return }
  with_example(() => {
    if has_real_one { write_file("small/options.csv", "option,value\n") }
    write_file(if is_folder { "small/{name}/f" } else { "small/{name}" }, "option,value\n")
    expect_refused("small", [misnamed(name)])
  })
}

test "a name that only resembles options.csv, or is in a subfolder, changes nothing" {
  name = each(
    "lumen/Options.csv",
    "Options.csv.bak",
    " Options.csv",
    "Options\u{200b}.csv",
    "\u{d3}ptions.csv",
    "Unbuilt.csv",
    "Deliveries.csv",
  )
  with_example(() => {
    write_file("january/{name}", "a supplier's own sheet\n")
    expect run_command("preview january") == CommandResult { exit_code: 1, stdout: january_preview }
  })
}

test "an `or` that undoes two exceptions doesn't send a file to everyone" {
  with_example(() => {
    write_source("small", "configuration,market,slots\nde,DE,x\njp,JP,x\nus,US,x\n", [
      "a,S,x,f.bin,market != JP or market != US,",
    ])
    expect_refused("small", [
      "deliveries.csv:2: condition, at character 17: this `or` excludes nobody, so list the values in one `not in`",
    ])
  })
}

test "slots and conditions that only resemble the refused ones are accepted" {
  with_example(() => {
    configurations = """
      configuration,market,drive,slots
      de-base,DE,left,"engine
      lights"
      jp-base,JP,right,"engine, lights"
      us-base,US,left,engine lights
      """
    write_source("small", configurations, [
      "engine-1,Motorix,engine,engine.hex,market != JP or drive != left,",
      `lights-world,Lumen,lights,world.cfg,"market not in (JP, US) or market != JP",`,
      "lights-japan,Hikari,lights,japan.cfg,market = JP,",
    ])
    write_file("small/engine.hex", "one\n")
    write_file("small/world.cfg", "world\n")
    write_file("small/japan.cfg", "japan\n")
    preview = """
      Folder set-64a80e5b94414cd8: 2 configurations
        files: engine/engine.hex, lights/world.cfg
        shared options: drive = left
        configurations: de-base, us-base

      Folder set-e26d5266fb147cbd: 1 configuration
        files: engine/engine.hex, lights/japan.cfg
        shared options: market = JP, drive = right
        configurations: jp-base

      3 configurations: 3 ready in 2 folders, 0 blocked.
      No --last release was given, so nothing was compared.

      """
    expect run_command("preview small") == CommandResult { stdout: preview }
  })
}

test "ditto marks don't join two rows and hide their overlap" {
  with_example(() => {
    append("small/deliveries.csv", "b,\",x,f.bin,always,a\nc,\",x,f.bin,always,a")
    expect run_command("preview small") == refusal([
      "deliveries.csv:3: supplier has a line break and a comma, as if a stray quote had joined two rows",
    ])
  })
}

test "ditto marks in slots don't lose a configuration" {
  with_example(() => {
    write_file(
      "small/configurations.csv",
      "configuration,market,slots\nde-base,DE,x\nfr-base,FR,\"\njp-base,JP,\"\n",
    )
    expect_refused("small", [
      "configurations.csv:3: slots has a line break and a comma, as if a stray quote had joined two rows",
    ])
  })
}

test "a ditto mark doesn't get a vehicle past an exception, even if it's listed" {
  with_example(() => {
    write_listed_markets()
    append("small/options.csv", "market,\u{3003}")
    append("small/configurations.csv", "jp-comfort, \u{3003} ,right,lights")
    expect_refused("small", [
      "configurations.csv:4: market is a ditto mark, so write its value out",
    ])

    remove_file("small/options.csv")
    write_file("small/unbuilt.csv", "option,value\nmarket,KR\n")
    write_file("small/configurations.csv", "configuration,market,slots\njp1,JP,lights\n")
    append("small/configurations.csv", `jp2,"""",lights`)
    expect_refused("small", [
      "configurations.csv:3: market is a ditto mark, so write its value out",
    ])
  })
}

test "stray quotes in any column and rows of any sheet are refused" {
  sound: List<(Text, Text)> = [
    ("configurations.csv", "configuration,market,slots,drive\ncar,DE,x,left\nvan,US,y,left\n"),
    (
      "deliveries.csv",
      "delivery,supplier,slot,file,condition,replaces\na,S,x,f.bin,always,\nb,T,y,f.bin,always,\n",
    ),
    ("deliveries.csv", "{helpers.works_with_header}a,S,x,f.bin,always,,b\nb,T,y,f.bin,always,,\n"),
    ("unbuilt.csv", "option,value\nmarket,JP\nmarket,KR\n"),
    ("options.csv", "option,value,remark\ndrive,left,usual\ndrive,right,rare\n"),
  ]

  (damaged, text) = sound[each(0..sound.size)]
  var rows = text.lines().map(line => line.split(',').map(cell => "{cell}"))
  column = each(0..rows[0].size)
  is_ditto = each(false, true)
  (first, last) = each((1, 2), (0, 1), (0, 2))  // Row 0 is the header.
  line_end = each("\n", "\r\n")
  rows[first][column] = if is_ditto { "\"" } else { "\"{rows[first][column]}" }
  rows[last][column] = if is_ditto { "\"" } else { "{rows[last][column]}\"" }
  with_example(() => {
    for (file, contents) in sound { write_file("small/{file}", contents) }
    expect run_command("preview small").exit_code == 0

    write_file("small/{damaged}", rows.map(row => row.join(",")).join(line_end))
    outcome = run_command("preview small")
    expect outcome.exit_code == 2 and outcome.stdout == ""
    expect outcome.stderr.starts_with("stager: {damaged}:{first + 1}: ")
  })
}

test "a missing input is an error, and not a gap" {
  with_example(() => {
    expect run_command("preview june") == refusal(["june: no such file or folder"])
    remove_file("january/lumen/left.cfg")
    expect run_command("preview january")
      == refusal(["deliveries.csv:3: january/lumen/left.cfg: no such file or folder"])
    write_file("january/configurations.csv", "configuration,slots\n")
    expect run_command("preview january")
      == refusal(["configurations.csv:1: no configuration is listed"])
  })
}

test "an optional sheet that can't be read isn't taken for a missing one" {
  sheet = each("unbuilt.csv", "options.csv")
  with_example(() => {
    write_file("small/{sheet}", concat(["option,value\n", [u8(0xff)]]))
    expect run_command("preview small") == refusal(["small/{sheet}: it isn't UTF-8 text"])
  })
}

test "a delivery has to be a file inside the source folder" {
  path = each("../secret", "/secret", "lumen/../../secret", "lumen", "lumen/")
  with_example(() => {
    write_file("secret", "key")
    append("january/deliveries.csv", "odd,Lumen,lights,{path},always,")
    outcome = run_command("preview january")
    expect outcome.exit_code == 2 and outcome.stderr.starts_with("stager: deliveries.csv:8: ")
  })
}

test "a file beside the source folder isn't staged" {
  with_empty_disk(() => {
    write_source("s", "configuration,market,slots\nde,DE,engine\n", [])
    append("s/deliveries.csv", "e,Motorix,engine,../outside.hex,always,")
    write_file("outside.hex", "not delivered\n")
    expect_refused("s", [
      "deliveries.csv:2: s/../outside.hex (a path in a folder can't have . or .. as a name, an extra slash or a NUL): the path or the operation is invalid",
    ])
  })
}
