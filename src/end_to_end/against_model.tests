// Compares what's staged and previewed for generated sources with what model.tests expects.
import server/scenarios { read_file, run_command, write_file }
import ../conditions
import ../fleet { Fleet }
import ../model
import ./machine { files_in, refusal, with_empty_disk }
import ./paragraphs { Paragraph, paragraphs_of }

with scenarios

fn write_model(cars: Map<Text, model.Car>, deliveries: [model.Delivery]) {
  for (path, contents) in model.source(cars, deliveries) { write_file("model/{path}", contents) }
}

// Stages the model's source in `out`, checks the exit code and the folders, and returns the
// preview. A source with mistakes has to be refused first, and is then mended.
fn stage_model(
  cars: Map<Text, model.Car>,
  deliveries: [model.Delivery],
  out: Str,
  flags: Str = "",
) -> Text {
  mistakes = model.mistakes(cars, deliveries)
  if not mistakes.is_empty() {
    write_model(cars, deliveries)
    expect run_command("stage model --out {out} {flags}") == refusal(mistakes)
    expect files_in(out).is_empty()
  }

  write_model(cars, model.mended(cars, deliveries))
  expected = cars.map((_, car) => model.folder(car, deliveries))
  blocked = expected.count(files => files is none)
  outcome = run_command("stage model --out {out} {flags}")
  expect outcome.exit_code == if blocked == 0 { 0 } else if blocked < cars.size { 1 } else { 2 }

  index = (read_file("{out}/index.csv") else "").lines().map(line => "{line}")
  folders = cars.map((name, _) => index.filter_map(line => "{try line.strip_prefix("{name},")}"))
  for at, files in expected {
    expect folders[at].size <= 1
    expect folders[at].first().map(folder => files_in("{out}/{folder}")) == files
    for other in 0..at {
      expect (folders[at] == folders[other]) == (files == expected[other])
    }
  }

  outcome.stdout
}

test "what's staged matches the model" (cars: model.Cars, deliveries: model.Deliveries) {
  var named = Map<Text, model.Car>()
  for at, car in cars { named["c{at}"] = car }
  with_empty_disk(() => { _ = stage_model(named, deliveries, "r") })
}

fn expect_folders(shown: [Paragraph], out: Str) {
  var rows = List<Text>()
  for paragraph in shown {
    folder = paragraph.title.trim_prefix("Folder ")
    expect paragraph.details["files"] == files_in("{out}/{folder}").map(file => file.0).join(", ")
    for name in paragraph.names { rows.push("{name},{folder}") }
  }

  index = read_file("{out}/index.csv") else "configuration,folder\n"
  expect rows.sorted().join("\n") == index.lines()[1..].sorted().join("\n")
}

fn expect_findings(shown: [Paragraph], expected: Map<model.Finding, List<Text>>, cars: Fleet) {
  expect shown.map(paragraph => paragraph.title).sorted()
    == expected.map((finding, _) => finding.title).sorted()
  for finding, names in expected {
    matching = shown.filter(
      paragraph => paragraph.title == finding.title
        and paragraph.delivery_lines() == finding.delivery_lines
    )
    expect matching.map(paragraph => paragraph.names) == [names]
    if matching[0].details.get("when") is some(text) {
      condition = conditions.parse(text, cars)
      picked =
        cars.configurations.filter(car => finding.among.has(car.name) and condition.holds(car))
      expect picked.map(car => car.name).sorted() == names
    }
  }
}

test "a preview shows the staged folders, and just the model's changes, gaps and overlaps" (
  last: model.Month,
  next: model.Month,
) {
  with_empty_disk(() => {
    _ = stage_model(last.cars(), last.deliveries(), "r1")
    if files_in("r1").is_empty() { return }  // Every car was blocked, so there's no last release.
    preview = stage_model(next.cars(), next.deliveries(), "r2", "--last r1")
    expect run_command("preview model --last r1").stdout == preview

    shown = paragraphs_of(preview)
    expect_folders(shown.filter(paragraph => paragraph.details.has("files")), "r2")
    expect_findings(
      shown.filter(paragraph => not paragraph.details.has("files")),
      model.findings(last, next),
      Fleet.parse(model.configurations_sheet(next.cars())),
    )

    expect preview.ends_with(model.summary_of_changes(last, next))
  })
}

test "a preview shows just the model's mismatches, last and in the sheet's order" (
  fussy: model.FussyMonth,
) {
  (cars, deliveries) = (fussy.month.cars(), fussy.deliveries())
  with_empty_disk(() => {
    shown = paragraphs_of(stage_model(cars, deliveries, "r"))
    expect_findings(
      shown.filter(paragraph => not paragraph.details.has("files")),
      model.obstacles(cars, deliveries),
      Fleet.parse(model.configurations_sheet(cars)),
    )

    first = shown.find_where(paragraph => paragraph.title.starts_with("Mismatch")) else return
    pairs = shown[first..].map(
      paragraph => (paragraph.details["delivery"], paragraph.details["would get"])
    )
    expect pairs.is_sorted()
  })
}

test "works_with only takes rows out of the index, and folders out of the release" (
  fussy: model.FussyMonth,
) {
  (cars, deliveries) = (fussy.month.cars(), fussy.deliveries())
  with_empty_disk(() => {
    _ = stage_model(cars, deliveries, "with")
    _ = stage_model(
      cars,
      deliveries.map(delivery => model.Delivery { ..delivery, works_with: [false; 9] }),
      "without",
    )
    index = read_file("with/index.csv") else return
    full_index = read_file("without/index.csv") else panic("it wasn't staged")
    for row in index.lines()[1..] {
      folder = row.cut(',').1 else panic("a row has two cells")
      expect full_index.lines().has(row)
      expect files_in("with/{folder}") == files_in("without/{folder}")
    }
  })
}

fn without_files_lines(preview: Str) -> Text {
  preview.lines().filter(line => not line.starts_with("  files: ")).join("\n")
}

test "--flat changes just the files' paths, as in the model, unless a set repeats a name" (
  month: model.Month,
) {
  (cars, deliveries) = (month.cars(), month.deliveries())
  with_empty_disk(() => {
    _ = stage_model(cars, deliveries, "nested")
    if files_in("nested").is_empty() { return }  // Every car was blocked.
    nested = run_command("preview model --last nested")
    flat = run_command("stage model --flat --last nested --out flat")
    preview = run_command("preview model --flat --last nested")
    expect preview.stdout == flat.stdout and preview.exit_code == flat.exit_code

    sets = cars.filter_map((_, car) => model.flat_folder(car, deliveries))
    if sets.any(files => Set.of(files.map(file => file.0.lower_ascii())).size < files.size) {
      expect flat.exit_code == 2 and flat.stdout == "" and files_in("flat").is_empty()
      return
    }

    expect flat.exit_code == nested.exit_code
    expect without_files_lines(flat.stdout) == without_files_lines(nested.stdout)
    expect run_command("preview model --last flat") == nested
    for list in ["index.csv", "release.json"] {
      expect read_file("flat/{list}") == read_file("nested/{list}")
    }

    expect files_in("flat").size == files_in("nested").size
    for shown in paragraphs_of(flat.stdout) {
      listed = shown.details.get("files") else continue
      files = model.flat_folder(cars[shown.names[0]], deliveries) else panic("it's ready")
      expect listed == files.map(file => file.0).join(", ")
      expect files_in("flat/{shown.title.trim_prefix("Folder ")}") == files.sorted()
    }
  })
}
