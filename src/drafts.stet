// Works out a source's release, and how it differs from the last one.
import io
import ./changes { Comparison }
import ./layouts { Layout }
import ./plans { Plan }
import ./refusals { refused }
import ./releases { Release }
import ./rules
import ./sources { Source }

// A release that hasn't been shown or staged yet.
pub data Draft { plan: Plan, release: Release, comparison: Comparison? }

// `last` is the folder of the release to compare with.
pub fn Draft.new(source: Source, layout: Layout, last: Path?) -> Draft {
  claim if succeeds { rules.are_kept(result.release, source.fleet, source.catalog) }
  claim if succeeds and layout is :flat { not layouts.repeats_a_name(result.release) }
  claim if succeeds and last is some(named) {
    result.comparison is some(found) and any read_release(folder) returned earlier {
      folder == named and changes.are_the_differences(found.affected, earlier, result.release)
    }
  }

  configurations = source.fleet.configurations
  plan = Plan(configurations, source.catalog)
  release = Release(plan, configurations)
  proof rules.planning_keeps_them(source.fleet, source.catalog, plan, release)
  proof rules.keeping_them_is_unambiguous(release, source.fleet, source.catalog)
  layout.check(release)
  comparison = last.map(folder => changes.compare(read_release(folder), release))
  Draft { plan, release, comparison }
}

pub fn read_release(folder: Path) -> Release {
  // Nothing else, such as an empty release, stands in for a record that can't be read.
  claim if succeeds { Release.decode returned result }

  record: Path = "{folder}/{releases.record_file}"
  Release.decode(io.read(record)) catch releases.Damaged(e) {
    fail refused("{record.display()} is damaged: {e.message}")
  }
}
