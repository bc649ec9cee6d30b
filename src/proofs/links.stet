// Why the search finds exactly what a conflict reaches.
part of links

// The search finds nothing else, since each subject is one link on from an earlier one.
proof fn all_are_reached(links: [Link], from: Str, found: [Text], count: Int) {
  require 0 <= count <= found.size
  require every at, to in found {
    to == from or any earlier in 0..at { leads(links, found[earlier], to) }
  }

  claim every at in 0..count { reaches(links, from, found[at]) }
  decreases count

  if count == 0 { return }
  all_are_reached(links, from, found, count - 1)
  to = found[count - 1]
  prove every earlier in 0..count - 1 {
    if leads(links, found[earlier], to) { reaches(links, from, to) }
  } by {
    reaches_on(links, from, found[earlier], to)
  }
}

proof fn reaches_in(links: [Link], from: Str, to: Str, steps: Steps) {
  require reaches_within(links, from, to, steps.count)
  claim reaches(links, from, to)
}

proof fn reaches_on(links: [Link], from: Str, via: Str, to: Str) {
  require reaches(links, from, via), leads(links, via, to)
  claim reaches(links, from, to)

  prove every steps: Steps {
    if reaches_within(links, from, via, steps.count) { reaches(links, from, to) }
  } by {
    reaches_in(links, from, to, Steps { count: max(steps.count, 0) + 1 })
  }
}

pub proof fn reaches_next_door(links: Links, from: Name, to: Name) {
  require to.is_like(from) or links.has(to, :under, from) or links.has(to, :same, from)
  claim reaches(links.all, from.letters, to.letters)

  reaches_in(links.all, from.letters, to.letters, Steps { count: 1 })
}

// The search misses nothing, since no link leads out of what it found.
proof fn none_is_missed(links: [Link], from: Text, found: Set<Text>, steps: Int) {
  require found.has(from)
  require every via: Text {
    every to: Text {
      if found.has(via) and leads(links, via, to) { found.has(to) }
    }
  }

  claim every to: Text {
    if reaches_within(links, from, to, steps) { found.has(to) }
  }

  decreases steps

  if steps > 0 { none_is_missed(links, from, found, steps - 1) }
}

proof fn more_links_reach_as_far(fewer: [Link], more: [Link], from: Text, steps: Int) {
  require every link in fewer { more.has(link) }
  claim every to: Text {
    if reaches_within(fewer, from, to, steps) { reaches_within(more, from, to, steps) }
  }

  decreases steps

  if steps > 0 { more_links_reach_as_far(fewer, more, from, steps - 1) }
}
