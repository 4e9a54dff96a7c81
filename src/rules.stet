// The spec's rules, said of a finished release, which knows each configuration only by its name.
import ./catalog { Catalog, Mismatch }
import ./deliveries { Delivery, File }
import ./fleet { Configuration, Fleet }
import ./plans { Plan, has_mismatch, has_obstacle, is_file_set }
import ./releases { Group, Release }

pub spec fn are_kept(release: Release, fleet: Fleet, catalog: Catalog) -> Bool {
  lists_the_fleet(release, fleet)
    and blocks_just_those_with_obstacles(release, fleet, catalog)
    and groups_by_file_set(release, fleet, catalog)
    and release.is_named_by_files()
}

// No configuration goes missing, and none is made up.
spec fn lists_the_fleet(release: Release, fleet: Fleet) -> Bool {
  every car in fleet.configurations {
    release.blocked.has(car.name)
      or any group in release.groups { group.configurations.has(car.name) }
  }
    and are_built(release.blocked, fleet)
    and every group in release.groups {
      not group.configurations.is_empty() and are_built(group.configurations, fleet)
    }
}

spec fn are_built(names: [Text], fleet: Fleet) -> Bool {
  names.all_distinct(name => name) and every name in names {
    any car in fleet.configurations { car.name == name }
  }
}

spec fn blocks_just_those_with_obstacles(release: Release, fleet: Fleet, catalog: Catalog) -> Bool {
  every car in fleet.configurations { release.blocked.has(car.name) == has_obstacle(car, catalog) }
}

// A mismatch is between deliveries, so a group may have the same files from others that do match.
spec fn should_get(files: [File], car: Configuration, catalog: Catalog) -> Bool {
  is_file_set(files, car, catalog) and not has_mismatch(car, catalog)
}

// Each file set has a folder of its own, for exactly the configurations that should get that set.
spec fn groups_by_file_set(release: Release, fleet: Fleet, catalog: Catalog) -> Bool {
  release.groups.all_distinct(group => group.folder)
    and release.groups.all_distinct(group => group.files)
    and every group in release.groups {
      every car in fleet.configurations {
        group.configurations.has(car.name) == should_get(group.files, car, catalog)
      }
    }
}

pub proof fn planning_keeps_them(fleet: Fleet, catalog: Catalog, plan: Plan, release: Release) {
  require Plan(fleet.configurations, catalog) returns _,
    identical(plan, Plan(fleet.configurations, catalog))
  require Release(plan, fleet.configurations) returns _,
    release == Release(plan, fleet.configurations)
  claim are_kept(release, fleet, catalog)

  prove lists_the_fleet(release, fleet)
  prove blocks_just_those_with_obstacles(release, fleet, catalog)
  prove release.groups.all_distinct(group => group.files)
  prove members_get_their_files(release, fleet, catalog)

  nobody_else_gets_them(release, fleet, catalog)
}

spec fn members_get_their_files(release: Release, fleet: Fleet, catalog: Catalog) -> Bool {
  every group in release.groups {
    every car in fleet.configurations {
      if group.configurations.has(car.name) { should_get(group.files, car, catalog) }
    }
  }
}

// A configuration has just one file set, so a group with that set can only be its own.
proof fn nobody_else_gets_them(release: Release, fleet: Fleet, catalog: Catalog) {
  require lists_the_fleet(release, fleet), blocks_just_those_with_obstacles(release, fleet, catalog)
  require members_get_their_files(release, fleet, catalog)
  require release.groups.all_distinct(group => group.files)
  claim every group in release.groups {
    every car in fleet.configurations {
      if should_get(group.files, car, catalog) { group.configurations.has(car.name) }
    }
  }
}

pub proof fn keeping_them_is_unambiguous(release: Release, fleet: Fleet, catalog: Catalog) {
  require are_kept(release, fleet, catalog)
  claim release.is_unambiguous()

  prove every group in release.groups {
    any car in fleet.configurations { is_file_set(group.files, car, catalog) }
  }

  prove every group in release.groups { group.files.all_distinct(file => file.slot) }
  prove every group in release.groups {
    every name in group.configurations { not release.blocked.has(name) }
  } by {
    if fleet.configurations.first_where(each => each.name == name) is some(car) {
      plans.outcome_is_unambiguous(group.files, group.files, car, catalog)
    }
  }

  prove every group in release.groups {
    every other in release.groups {
      every car in fleet.configurations {
        if group.configurations.has(car.name) and other.configurations.has(car.name) {
          group.files == other.files
        }
      }
    }
  } by {
    plans.outcome_is_unambiguous(group.files, other.files, car, catalog)
  }
}

// If a staged delivery names any for another of the vehicle's slots, one of those fills that slot.
pub proof fn partners_are_staged_together(
  release: Release,
  fleet: Fleet,
  catalog: Catalog,
  group: Group,
  car: Configuration,
  id: Size,
  named: Size,
) {
  require are_kept(release, fleet, catalog)
  require release.groups.has(group),
    fleet.configurations.has(car),
    group.configurations.has(car.name)
  require catalog.is_chosen(id, car), named < catalog.deliveries.size
  require catalog.deliveries[id].works_with.has(catalog.deliveries[named].name)
  require car.slots.has(catalog.deliveries[named].file.slot)
  claim any other, partner in catalog.deliveries {
    catalog.deliveries[id].works_with.has(partner.name)
      and catalog.prevails(other, car, catalog.deliveries[named].file.slot)
      and group.files.has(partner.file)
  }

  prove should_get(group.files, car, catalog)
  prove every other: Size {
    not plans.is_mismatch(Mismatch { delivery: id, other }, car, catalog)
  }
}

// `plain` has the same deliveries, as if the sheet had no `works_with`.
spec fn is_without_the_column(plain: Catalog, catalog: Catalog) -> Bool {
  plain.deliveries.size == catalog.deliveries.size and every id, delivery in plain.deliveries {
    delivery.works_with.is_empty() and identical(delivery, Delivery {
      ..catalog.deliveries[id],
      works_with: delivery.works_with,
    })
  }
}

// Whoever is staged would get the same files, in a folder of the same name, without the column.
pub proof fn works_with_only_blocks(
  release: Release,
  catalog: Catalog,
  plain_release: Release,
  plain: Catalog,
  fleet: Fleet,
  group: Group,
  car: Configuration,
) {
  require are_kept(release, fleet, catalog), are_kept(plain_release, fleet, plain)
  require is_without_the_column(plain, catalog)
  require release.groups.has(group),
    fleet.configurations.has(car),
    group.configurations.has(car.name)
  claim any same in plain_release.groups {
    same.configurations.has(car.name) and same.files == group.files and same.folder == group.folder
  }

  choice_ignores_the_column(group.files, car, catalog, plain)
  prove every same in plain_release.groups {
    if same.configurations.has(car.name) { same.files == group.files }
  } by {
    plans.outcome_is_unambiguous(group.files, same.files, car, plain)
  }
}

proof fn choice_ignores_the_column(
  files: [File],
  car: Configuration,
  catalog: Catalog,
  plain: Catalog,
) {
  require is_without_the_column(plain, catalog), is_file_set(files, car, catalog)
  claim should_get(files, car, plain)
}
