// Why the totals of the gathered links are the totals of the parts lists themselves.
part of totals

// The sum over the paths of links that lead to a part, which is 0 if it wasn't gathered.
spec fn linked_total(below: Structure, count: Int, name: PartName, length: Int) -> Int {
  part = below.number_of(name) else return 0
  path_quantities(below.links, count, part, length).sum()
}

spec fn names_the_totals(listed: [(PartName, i128)], below: Structure, count: Int) -> Bool {
  are_all = every name: PartName {
    if below.number_of(name) is some(part) and part > 0 { listed.any(row => row.0 == name) }
  }

  are_all and every length: Int {
    if length > listed.size {
      every (name, amount) in listed { amount == linked_total(below, count, name, length) }
    }
  }
}

spec fn is_gathered_for(below: Structure, state: State, build: Build) -> Bool {
  below.direction is :down
    and below.number_of(build.assembly) == 0
    and below.mirrors(state, Period.only(build.day))
}

pub proof fn gathering_is_enough(
  listed: [(PartName, i128)],
  below: Structure,
  state: State,
  build: Build,
) {
  require is_gathered_for(below, state, build), names_the_totals(listed, below, build.count)
  claim are_exact(listed, state, build)

  prove every length: Int {
    every name: PartName {
      paths.total(state, build, name, length) == linked_total(below, build.count, name, length)
    }
  } by {
    totals_agree(below, state, build, name, length)
  }
}

// Both sums are grouped by the last step of each path, and each link is just one position.
proof fn totals_agree(below: Structure, state: State, build: Build, name: PartName, length: Int) {
  require is_gathered_for(below, state, build)
  claim paths.total(state, build, name, length) == linked_total(below, build.count, name, length)
  decreases length + 1

  if length >= 0 {
    prove every other: PartName {
      paths.total(state, build, other, length - 1)
        == linked_total(below, build.count, other, length - 1)
    } by {
      totals_agree(below, state, build, other, length - 1)
    }

    total_by_slots(state, build, name, length)
    only_gathered_slots_count(below, state, build, name, length)
    slots_match_links(below, state, build, name, length)
    total_by_links(below, build.count, name, length)
  }
}

// What the paths that end in this position add to a part's total.
spec fn slot_share(state: State, build: Build, name: PartName, length: Int, slot: Slot) -> Int {
  if state.on(slot, build.day) is some(usage) and usage.part == name {
    paths.total(state, build, slot.0, length - 1) * usage.quantity
  } else {
    0
  }
}

spec fn link_share(below: Structure, count: Int, name: PartName, length: Int, link: Link) -> Int {
  if below.number_of(name) == link.to {
    path_quantities(below.links, count, link.from, length - 1).sum() * link.quantity
  } else {
    0
  }
}

spec fn agree_at(below: Structure, state: State, build: Build, length: Int) -> Bool {
  every name: PartName {
    paths.total(state, build, name, length) == linked_total(below, build.count, name, length)
  }
}

proof fn total_by_slots(state: State, build: Build, name: PartName, length: Int) {
  require length >= 0
  claim paths.total(state, build, name, length)
    == (if name == build.assembly { build.count } else { 0 })
      + state.slots().sum(slot => slot_share(state, build, name, length, slot))
}

proof fn total_by_links(below: Structure, count: Int, name: PartName, length: Int) {
  require length >= 0
  claim linked_total(below, count, name, length)
    == (if below.number_of(name) == 0 { count } else { 0 })
      + below.links.sum(link => link_share(below, count, name, length, link))

  if below.number_of(name) is some(part) {
    shares_add_up(links_into(below.links, part), below, count, name, length)
  }
}

proof fn shares_add_up(lasts: [Link], below: Structure, count: Int, name: PartName, length: Int) {
  require every link in lasts { below.number_of(name) == link.to }
  claim lasts.sum(link => link_share(below, count, name, length, link))
    == lasts
      .flat_map(link => {
        path_quantities(below.links, count, link.from, length - 1)
          .map(above => above * link.quantity)
      })
      .sum()

  if lasts.size > 0 {
    shares_add_up(lasts[..lasts.size - 1], below, count, name, length)
  }
}

proof fn only_gathered_slots_count(
  below: Structure,
  state: State,
  build: Build,
  name: PartName,
  length: Int,
) {
  require is_gathered_for(below, state, build), agree_at(below, state, build, length - 1)
  claim state.slots().sum(slot => slot_share(state, build, name, length, slot))
    == below.lines.map(line => line.slot).sum(slot => slot_share(state, build, name, length, slot))

  gathered = below.lines.map(line => line.slot)

  // A position that wasn't gathered is empty, or is in an assembly that no path leads to.
  prove every slot: Slot {
    gathered.has(slot) or slot_share(state, build, name, length, slot) == 0
  }

  sum_of_some(state.slots(), gathered, slot => slot_share(state, build, name, length, slot))
}

proof fn sum_of_some(all: [Slot], chosen: [Slot], amount: fn(Slot) -> Int) {
  require all.all_distinct(slot => slot), chosen.all_distinct(slot => slot)
  require every slot in chosen { all.has(slot) }
  require every slot in all { chosen.has(slot) or amount(slot) == 0 }
  claim all.sum(amount) == chosen.sum(amount)

  if all.last() is some(last) {
    rest = all[..all.size - 1]
    if chosen.find(last) is some(at) {
      sum_of_some(rest, chosen.without(at), amount)
    } else {
      sum_of_some(rest, chosen, amount)
    }
  }
}

proof fn slots_match_links(
  below: Structure,
  state: State,
  build: Build,
  name: PartName,
  length: Int,
) {
  require is_gathered_for(below, state, build), agree_at(below, state, build, length - 1)
  claim below.lines.map(line => line.slot).sum(slot => slot_share(state, build, name, length, slot))
    == below.links.sum(link => link_share(below, build.count, name, length, link))

  of_lines = below.lines.map(line => slot_share(state, build, name, length, line.slot))
  of_links = below.links.map(link => link_share(below, build.count, name, length, link))
  prove every at in 0..below.links.size { of_lines[at] == of_links[at] }
}
