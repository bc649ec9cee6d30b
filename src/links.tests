import ./names { name }

pub fn under(subject: Str, other: Str) -> Link {
  Link { subject: name(subject), relation: :under, other: name(other) }
}

pub fn same(subject: Str, other: Str) -> Link {
  Link { subject: name(subject), relation: :same, other: name(other) }
}

fn linked(given: [Link]) -> Links {
  var links = Links()
  for link in given { links.add(link) }
  links
}

fn reached(links: Links, subject: Str) -> Text {
  links.reach(name(subject)).keys().sorted().join(" ")
}

test "a conflict goes down an under and never up, and both ways along a same" {
  links = linked([under("google", "alphabet"), under("waymo", "alphabet"), same("google", "goog")])
  expect reached(links, "alphabet") == "alphabet goog google waymo"
  expect reached(links, each("google", "goog")) == "goog google"
  expect reached(links, "waymo") == "waymo"
  expect reached(links, "weather") == "weather"
}

test "a chain holds though its subjects are spelled differently from link to link" {
  links = linked([under("Nestlé", "Big Food"), under("Purina", "NESTLE")])
  expect reached(links, "bigfood") == "bigfood nestle purina"
}

test "a repeated link changes nothing, but the reverse of an under is another link" {
  first: List<Link> = [under("a", "é"), same("a", "é")]
  expect linked(first + [under("a", "e"), same("a", "e"), same("e", "a")]).all == first
  expect linked(first + [under("e", "a")]).all.size == 3
}

test "unlinking removes every direct link between two subjects, and no other" {
  others: List<Link> = [under("a", "c"), under("c", "é")]
  links = linked([under("a", "é"), under("e", "a"), same("e", "a")] + others)
  (first, second) = each(("a", "e"), ("é", "a"))
  expect links.without(name(first), name(second)) == linked(others)
}

type Node = Int where 0 <= it <= 7

test "a conflict reaches what sweeping the links does" (
  drawn: List<(Node, Bool, Node)>,
  from: Node,
) {
  pairs = drawn.filter(((a, _, b)) => a != b)
  links = linked(pairs.map(((a, is_same, b)) => if is_same {
    same("{a}", "{b}")
  } else {
    under("{a}", "{b}")
  }))

  var is_reached = [false; 8]
  is_reached[from] = true
  for _ in 0..8 {
    for (a, is_same, b) in pairs {
      if is_reached[b] { is_reached[a] = true }
      if is_same and is_reached[a] { is_reached[b] = true }
    }
  }

  for node in 0..8 {
    expect links.reach(name("{from}")).has("{node}") == is_reached[node]
  }
}
