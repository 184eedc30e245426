// Why `products` lists just the products that are affected.
part of impact

// Some days for each part, by its number.
type DaysByPart = [List<Period>]

spec fn has_day(by_part: DaysByPart, part: Int, day: Day) -> Bool {
  0 <= part < by_part.size and by_part[part].any(period => period.has(day))
}

// ## Spreading days along links

// These parts include all that have the day as their own, and no link leads out of them on it.
spec fn is_closed(parts: [Int], own: DaysByPart, links: [Link], day: Day) -> Bool {
  (every part: Size {
    if has_day(own, part, day) { parts.has(part) }
  })
    and every link in links {
      if link.period.has(day) and parts.has(link.from) { parts.has(link.to) }
    }
}

// The day has to reach this part, since no closed set can leave it out.
spec fn is_forced(part: Size, day: Day, own: DaysByPart, links: [Link]) -> Bool {
  every parts: [Int] {
    if is_closed(parts, own, links, day) { parts.has(part) }
  }
}

spec fn has_earliest_first(by_part: DaysByPart) -> Bool {
  every periods in by_part {
    every period in periods { periods[0].first <= period.first }
  }
}

// Each day has gone as far as the links take it, and no further.
spec fn is_spread(reached: DaysByPart, own: DaysByPart, links: [Link]) -> Bool {
  is_bounded = every part: Size {
    every day: Day {
      if has_day(reached, part, day) {
        is_forced(part, day, own, links)
      } else {
        not has_day(own, part, day)
      }
    }
  }

  is_passed_on = every link in links {
    every day: Day {
      if link.period.has(day) and has_day(reached, link.from, day) {
        has_day(reached, link.to, day)
      }
    }
  }

  reached.size == own.size and has_earliest_first(reached) and is_bounded and is_passed_on
}

// The same, while some days are still waiting to be taken in.
spec fn is_spreading(
  reached: DaysByPart,
  arriving: DaysByPart,
  own: DaysByPart,
  links: [Link],
) -> Bool {
  is_bounded = every part: Size {
    every day: Day {
      if has_day(reached, part, day) or has_day(arriving, part, day) {
        is_forced(part, day, own, links)
      } else {
        not has_day(own, part, day)
      }
    }
  }

  is_passed_on = every link in links {
    every day: Day {
      if link.period.has(day) and has_day(reached, link.from, day) {
        has_day(reached, link.to, day) or has_day(arriving, link.to, day)
      }
    }
  }

  reached.size == own.size and has_earliest_first(reached) and is_bounded and is_passed_on
}

spec fn leads_to(links: [Link], part: Size, day: Day) -> Bool {
  any link in links { link.to == part and link.period.has(day) }
}

spec fn has_passed_up(
  was_arriving: DaysByPart,
  arriving: DaysByPart,
  periods: [Period],
  links: [Link],
) -> Bool {
  every part: Size {
    every day: Day {
      has_day(arriving, part, day)
        == (has_day(was_arriving, part, day)
          or (periods.any(period => period.has(day)) and leads_to(links, part, day)))
    }
  }
}

// The visited part has taken in its days. It has passed up all that are new to it, and none that it
// doesn't have.
spec fn is_visit(
  was_reached: DaysByPart,
  was_arriving: DaysByPart,
  reached: DaysByPart,
  arriving: DaysByPart,
  visited: Size,
  links: [Link],
) -> Bool {
  reached.size == was_reached.size
    and (has_earliest_first(reached) or not has_earliest_first(was_reached))
    and every part: Size {
      every day: Day {
        was_waiting = has_day(was_arriving, part, day)
        stays = was_waiting and part != visited
        may_pass = has_day(reached, visited, day) and leads_to(links, part, day)
        must_pass = may_pass and not has_day(was_reached, visited, day)
        has_day(reached, part, day)
            == (has_day(was_reached, part, day) or (was_waiting and part == visited))
          and if has_day(arriving, part, day) {
            stays or may_pass
          } else {
            not stays and not must_pass
          }
      }
    }
}

proof fn keeps_spreading(
  was_reached: DaysByPart,
  was_arriving: DaysByPart,
  reached: DaysByPart,
  arriving: DaysByPart,
  visited: Size,
  own: DaysByPart,
  links: [Link],
) {
  require is_spreading(was_reached, was_arriving, own, links)
  require is_visit(
    was_reached,
    was_arriving,
    reached,
    arriving,
    visited,
    links.filter(link => link.from == visited),
  )
  claim is_spreading(reached, arriving, own, links)
}

// ## From links to the parts lists

spec fn are_own_days(own: DaysByPart, above: Structure, sources: [Source]) -> Bool {
  own.size == above.size() and every part: Size {
    every day: Day {
      has_day(own, part, day) == any source in sources {
        above.number_of(source.part) == part and source.period.has(day)
      }
    }
  }
}

spec fn marks_the_affected(
  reached: DaysByPart,
  above: Structure,
  state: State,
  sources: [Source],
) -> Bool {
  every name: PartName {
    every day: Day {
      is_marked(reached, above, name, day) == is_affected(state, sources, name, day)
    }
  }
}

spec fn is_marked(reached: DaysByPart, above: Structure, name: PartName, day: Day) -> Bool {
  above.number_of(name) is some(part) and has_day(reached, part, day)
}

spec fn lists_first_days(
  listed: [Affected],
  state: State,
  above: Structure,
  reached: DaysByPart,
  part_count: Int,
) -> Bool {
  every each: Affected {
    listed.has(each)
      == (state.is_product(each.product)
        and above.number_of(each.product) is some(part)
        and part < part_count
        and reached.get(part)?.first()?.first == each.first_day)
  }
}

proof fn spread_marks_the_affected(
  own: DaysByPart,
  reached: DaysByPart,
  above: Structure,
  period: Period,
  state: State,
  sources: [Source],
) {
  require above.direction is :up, above.mirrors(state, period)
  require are_own_days(own, above, sources), is_spread(reached, own, above.links)
  require every source in sources {
    above.has(source.part)
      and period.first <= source.period.first
      and source.period.last <= period.last
  }

  claim marks_the_affected(reached, above, state, sources)

  // None is missed, since a mark climbs every path from a source.
  prove every source in sources {
    every chain: paths.Chain {
      every day: Day {
        if source.period.has(day)
            and paths.is_path(state, chain.parts, day)
            and chain.parts.last() == source.part {
          is_marked(reached, above, chain.parts[0], day)
        }
      }
    }
  } by {
    mark_climbs(own, reached, above, period, state, chain.parts, day, 0)
  }

  // None is made up, since the parts that are affected on a day are a closed set.
  prove every name: PartName {
    every day: Day {
      if is_marked(reached, above, name, day) { is_affected(state, sources, name, day) }
    }
  } by {
    affected_are_closed(own, above, period, state, sources, day)
  }
}

proof fn mark_climbs(
  own: DaysByPart,
  reached: DaysByPart,
  above: Structure,
  period: Period,
  state: State,
  path: [PartName],
  day: Day,
  at: Int,
) {
  require above.direction is :up, above.mirrors(state, period), period.has(day)
  require is_spread(reached, own, above.links), paths.is_path(state, path, day)
  require 0 <= at < path.size, is_marked(reached, above, path[path.size - 1], day)
  claim is_marked(reached, above, path[at], day)
  decreases path.size - at

  if at + 1 < path.size {
    mark_climbs(own, reached, above, period, state, path, day, at + 1)
    above.has_link(state, period, path[at], path[at + 1], day)
  }
}

spec fn affected_numbers(above: Structure, state: State, sources: [Source], day: Day) -> [Int] {
  claim every part: Size {
    result.has(part) == (part < above.size() and is_affected(state, sources, above.name(part), day))
  }

  range_list(0, above.size())
    .filter(part => 0 <= part < above.size() and is_affected(state, sources, above.name(part), day))
}

proof fn affected_are_closed(
  own: DaysByPart,
  above: Structure,
  period: Period,
  state: State,
  sources: [Source],
  day: Day,
) {
  require above.direction is :up, above.mirrors(state, period), are_own_days(own, above, sources)
  claim is_closed(affected_numbers(above, state, sources, day), own, above.links, day)

  parts = affected_numbers(above, state, sources, day)
  prove every source in sources { paths.reaches(state, source.part, source.part, day) } by {
    paths.reaches_along(state, paths.Chain { parts: [source.part] }, day)
  }

  prove every link in above.links {
    if link.period.has(day) and parts.has(link.from) { parts.has(link.to) }
  } by {
    above.link_is_real(state, period, link, day)
    affects_its_assembly(state, sources, above.name(link.to), above.name(link.from), day)
  }
}

proof fn affects_its_assembly(
  state: State,
  sources: [Source],
  assembly: PartName,
  part: PartName,
  day: Day,
) {
  require paths.has_part(state, assembly, part, day), is_affected(state, sources, part, day)
  claim is_affected(state, sources, assembly, day)

  prove every source in sources {
    if paths.reaches(state, part, source.part, day) {
      paths.reaches(state, assembly, source.part, day)
    }
  } by {
    paths.reaches_through(state, assembly, part, source.part, day)
  }
}

proof fn lists_the_products(
  listed: [Affected],
  reached: DaysByPart,
  above: Structure,
  state: State,
  sources: [Source],
) {
  require marks_the_affected(reached, above, state, sources), has_earliest_first(reached)
  require lists_first_days(listed, state, above, reached, reached.size)
  claim are_the_products(listed, state, sources)

  prove every product: PartName {
    every day: Day {
      if state.is_product(product) and is_marked(reached, above, product, day) {
        any each in listed { each.product == product and each.first_day <= day }
      }
    }
  } by {
    first_day = reached[above.number_of(product) else 0][0].first
    prove first_day <= day and listed.has(Affected { product, first_day })
  }
}
