// Writes the preview of a release.
import bitset { BitSet }
import printf
import ./catalog { Catalog, Mismatch }
import ./changes { Change, Comparison, Standing }
import ./deliveries { Delivery, File }
import ./descriptions { Describer }
import ./drafts { Draft }
import ./fleet { Fleet }
import ./layouts { Layout }
import ./plans { Plan, UnfilledSlot }
import ./releases { Release }

const short_list_size = 8

type Report { fleet: read Fleet, catalog: read Catalog, describer: Describer, lists_all: Bool }

// What needs attention comes last, where it stays on the screen.
pub fn preview(
  fleet: Fleet,
  catalog: Catalog,
  draft: Draft,
  layout: Layout,
  lists_all: Bool,
) -> Text {
  Draft { plan, release, comparison } = draft
  report = Report { fleet, catalog, describer: Describer(fleet), lists_all }
  paragraphs = report.groups(plan, release, layout)
    + (comparison.map(found => report.changes(found)) else [])
    + report.unused()
    + report.empty_deliveries()
    + report.gaps_and_overlaps(plan)
    + report.mismatches(plan)
    + [summary(fleet, release) + summary_of_changes(comparison)]
  paragraphs.join("\n")
}

fn Report.groups(self, plan: Plan, release: Release, layout: Layout) -> List<Text> {
  release.groups.map(group => {
    members = plan.groups[group.files]
    paragraph("Folder {group.folder}: {configurations(members.size)}", [
      "files: {@list(group.files.map(file => layout.path_of(file)))}",
      "shared options: {@describer.shared_options(members)}",
      "configurations: {@list(group.configurations)}",
    ])
  })
}

fn Report.changes(self, comparison: Comparison) -> List<Text> {
  var positions = Map<Text, Size>()
  for at, car in @fleet.configurations { positions[car.name] = at }
  everyone = BitSet.of(positions.values())
  ready_in_both = BitSet.of(comparison.ready_in_both.map(name => positions[name]))
  comparison.affected.map((change, names) => {
    heading = "{title(change)}: {configurations(names.size)}"
    if change is :standing(_, :unlisted) {
      return paragraph(heading, ["configurations: {@list(names)}"])
    }

    members = names.map(name => positions[name]).sorted()
    paragraph(
      heading,
      @describe(members, if change is :standing(_, _) { everyone } else { ready_in_both }),
    )
  })
}

fn title(change: Change) -> Text {
  match change {
    :standing(before, after) => "Was {standing_name(before)}, now {standing_name(after)}"
    :added(file) => "Added {file.slot}, {version(file)}"
    :removed(file) => "Removed {file.slot}, {version(file)}"
    :replaced(before, after) => "Changed {after.slot}, {version(before)} -> {version(after)}"
  }
}

table standing_name(standing: Standing) -> Str {
  :unlisted => "not listed"
  :blocked  => "blocked"
  :ready    => "ready"
}

// The digest shows a change in a file that kept its name.
fn version(file: File) -> Text { "{file.name} ({file.sha256.first_bytes(8)})" }

// A misspelled slot would otherwise go unnoticed if an older delivery fills the real one.
fn Report.unused(self) -> List<Text> {
  @catalog.deliveries.filter_map(delivery => {
    paragraph("Unused delivery {label(delivery)}: {try @why_unused(delivery)}", [])
  })
}

fn Report.why_unused(self, delivery: Delivery) -> Text? {
  slot = delivery.file.slot
  members = @fleet.needing.get(slot) else return "no configuration needs {slot}"
  if members.iter().any(at => delivery.condition.holds(@fleet.configurations[at])) { return none }
  "no configuration that needs {slot} meets its condition"
}

// It may be a failed upload, or settings with nothing to set, so it's only pointed out.
fn Report.empty_deliveries(self) -> List<Text> {
  @catalog.deliveries.filter(delivery => delivery.file.is_empty()).map(delivery => {
    paragraph("Empty delivery {label(delivery)}: {delivery.path} has no bytes", [])
  })
}

fn Report.gaps_and_overlaps(self, plan: Plan) -> List<Text> {
  members = plan.blocked_by(obstacles => obstacles.unfilled_slots)
  in_order = members.keys().sorted_by(unfilled => unfilled.slot())
  in_order.map(unfilled => @gap_or_overlap(unfilled, members[unfilled]))
}

fn Report.gap_or_overlap(self, unfilled: UnfilledSlot, members: [Size]) -> Text {
  extent = "in {unfilled.slot()}: {configurations(members.size)} blocked"
  description = @describe(members, @fleet.needing[unfilled.slot()])
  match unfilled {
    :gap(_) => paragraph("Gap {extent}", description)
    :overlap(_, ids) => {
      rivals = ids.map(id => label(@catalog.deliveries[id]))
      paragraph("Overlap {extent}", ["deliveries: {@list(rivals)}"] + description)
    }
  }
}

fn Report.mismatches(self, plan: Plan) -> List<Text> {
  members = plan.blocked_by(obstacles => obstacles.mismatches)
  in_order = members.keys().sorted_by(mismatch => (mismatch.delivery, mismatch.other))
  in_order.map(mismatch => @mismatch(mismatch, members[mismatch]))
}

fn Report.mismatch(self, mismatch: Mismatch, members: [Size]) -> Text {
  delivery = @catalog.deliveries[mismatch.delivery]
  other = @catalog.deliveries[mismatch.other]
  alternatives = @catalog.alternatives(mismatch).map(id => label(@catalog.deliveries[id]))
  var needing_both = copy @fleet.needing[delivery.file.slot]
  needing_both.retain_all(@fleet.needing[other.file.slot])
  slots = "{delivery.file.slot} and {other.file.slot}"
  lines: List<Text> = [
    "delivery: {label(delivery)}",
    "works with: {@list(alternatives)}",
    "would get: {label(other)}",
  ]

  paragraph(
    "Mismatch between {slots}: {configurations(members.size)} blocked",
    lines + @describe(members, needing_both),
  )
}

fn summary(fleet: Fleet, release: Release) -> Text {
  total = fleet.configurations.size
  blocked = release.blocked.size
  folders = release.groups.size.with_noun("folder", "folders")
  ready = (total - blocked).with_commas()
  "{configurations(total)}: {ready} ready in {folders}, {blocked.with_commas()} blocked.\n"
}

fn summary_of_changes(comparison: Comparison?) -> Text {
  found = comparison else return "No --last release was given, so nothing was compared.\n"
  changed = found.changed_count.with_commas()
  "Since the last release: {changed} changed, {found.unchanged_count.with_commas()} unchanged.\n"
}

fn Report.describe(self, members: [Size], among: BitSet) -> List<Text> {
  var lines = List<Text>()
  if @describer.exact_condition(members, among) is some(condition) {
    lines.push("when: {condition}")
  }

  lines.push("shared options: {@describer.shared_options(members)}")
  lines.push("configurations: {@list(members.map(at => @fleet.configurations[at].name))}")
  lines
}

fn Report.list(self, items: [Text]) -> Text {
  if @lists_all or items.size <= short_list_size { return items.join(", ") }
  left_out = items.size - short_list_size
  "{items[..short_list_size].join(", ")} and {left_out.with_commas()} more (see --all)"
}

fn paragraph(heading: Str, lines: [Text]) -> Text {
  var text = "{printf.replace_control_chars(heading)}\n"
  for line in lines { text.add("  {printf.replace_control_chars(line)}\n") }
  text
}

fn label(delivery: Delivery) -> Text { "{delivery.name} ({delivery.supplier})" }

fn configurations(count: Int) -> Text { count.with_noun("configuration", "configurations") }
