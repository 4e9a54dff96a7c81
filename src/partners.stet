// Which deliveries a row may name in `works_with`, as its partners.
//
// A partner for a slot that no configuration needs would never be checked, so a typo in that slot
// could turn `works_with` off. `check` rules that out for one row, which gives `are_needed`.
// `deliveries.parse` checks every row, which gives `are_all_needed`.
import ./deliveries { Delivery, SlotByDelivery }
import ./fleet { Fleet, is_needed }
import ./sheets { BadRow }

pub fn check(own_slot: Str, partners: Set<Text>, slot_of: SlotByDelivery, fleet: Fleet) {
  claim if succeeds { are_needed(own_slot, partners, slot_of, fleet) }

  for name in partners {
    slot = slot_of.get(name) else fail bad_partner(name, "isn't listed")
    if slot == own_slot { fail bad_partner(name, "is for its own slot ({slot})") }
    if fleet.needing.has(own_slot) and not fleet.needing.has(slot) {
      fail bad_partner(name, "is for a slot that no configuration needs ({slot})")
    }
  }
}

fn bad_partner(name: Str, problem: Str) -> BadRow {
  BadRow { message: "it works with {name}, which {problem}" }
}

// If the row's own slot is needed, so is each partner's. Those are looked up in `slot_of`, since a
// partner's row may not have been read yet.
pub spec fn are_needed(
  own_slot: Str,
  partners: Set<Text>,
  slot_of: SlotByDelivery,
  fleet: Fleet,
) -> Bool {
  every name in partners {
    slot_of.get(name) is some(slot)
      and if is_needed(own_slot, fleet.configurations) { is_needed(slot, fleet.configurations) }
  }
}

// No `works_with` leads from a slot that some configuration needs to one that none needs.
pub spec fn are_all_needed(deliveries: [Delivery], fleet: Fleet) -> Bool {
  every delivery in deliveries {
    every partner in deliveries {
      if delivery.works_with.has(partner.name)
          and is_needed(delivery.file.slot, fleet.configurations) {
        is_needed(partner.file.slot, fleet.configurations)
      }
    }
  }
}
