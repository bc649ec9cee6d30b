// The links between subjects, and how far a conflict reaches along them. A subject may have several
// spellings, so the search goes by its letters.
import graph
import ./names { Name }

part proofs/links

pub table Relation | phrase: Str   | question: Str {
  under            | "under"       | "Under:"
  same             | "the same as" | "Same as:"
}

// `subject` is under `other`, or is the same as it.
pub data Link { subject: Name, relation: Relation, other: Name }
  where not subject.is_like(other), "a subject can't be linked to itself"

// Whether a conflict that reaches `from` goes straight on to `to`. It never goes up an `under`.
spec fn carries(link: Link, from: Str, to: Str) -> Bool {
  (link.other.letters == from and link.subject.letters == to)
    or (link.relation is :same and link.subject.letters == from and link.other.letters == to)
}

spec fn leads(links: [Link], from: Str, to: Str) -> Bool {
  any link in links { carries(link, from, to) }
}

spec fn reaches_within(links: [Link], from: Str, to: Str, steps: Int) -> Bool {
  decreases steps

  from == to
    or (steps > 0 and any link in links {
      any via in [link.subject, link.other] {
        carries(link, via.letters, to) and reaches_within(links, from, via.letters, steps - 1)
      }
    })
}

spec data Steps { count: Int }

// A conflict reaches its own subject, and any that's under or the same as one that it reaches,
// however long the chain.
pub spec fn reaches(links: [Link], from: Str, to: Str) -> Bool {
  opaque
  any steps: Steps { reaches_within(links, from, to, steps.count) }
}

// A subject that's under nothing, and has no other name, is only reached by a conflict with it. So
// putting subjects under it never bars anyone from it.
pub proof fn never_goes_up(links: [Link], from: Name, top: Name) {
  require every link in links {
    not link.subject.is_like(top) and not (link.relation is :same and link.other.is_like(top))
  }

  claim if reaches(links, from.letters, top.letters) { from.is_like(top) }
}

// Whether this is that link, however it was typed.
pub fn Link.says(self, subject: Name, relation: Relation, other: Name) -> Bool {
  @relation == relation
    and ((@subject.is_like(subject) and @other.is_like(other))
      or (relation is :same and @subject.is_like(other) and @other.is_like(subject)))
}

// Whether it's between these two subjects, either way round.
pub fn Link.joins(self, a: Name, b: Name) -> Bool {
  (@subject.is_like(a) and @other.is_like(b)) or (@subject.is_like(b) and @other.is_like(a))
}

// `onward` gives the subjects that each one passes a conflict straight on to.
pub type Links { pub readonly all: List<Link> = [], onward: Map<Text, List<Text>> = Map() }
  claim every from: Text {
    every to: Text {
      (@onward.get(from) is some(next) and next.has(to)) == leads(@all, from, to)
    }
  }

pub fn Links.new() -> Links { Links {} }

pub fn Links.has(self, subject: Name, relation: Relation, other: Name) -> Bool {
  @all.any(link => link.says(subject, relation, other))
}

// A link that's already there changes nothing.
pub fn Links.add(edit self, link: Link) {
  if not @has(link.subject, link.relation, link.other) { @push(link) }
}

// Returns these links, less every one between the two subjects.
pub fn Links.without(self, a: Name, b: Name) -> Links {
  claim every link in @all { result.all.has(link) == not link.joins(a, b) }
  claim every link in result.all { @all.has(link) }
  claim every from: Text {
    every to: Text {
      if reaches(result.all, from, to) { reaches(@all, from, to) }
    }
  }

  var kept = Links()
  for link in @all {
    if not link.joins(a, b) { kept.push(link) }
  }

  prove every from: Text {
    every steps: Steps {
      every to: Text {
        if reaches_within(kept.all, from, to, steps.count) { reaches(@all, from, to) }
      }
    }
  } by {
    more_links_reach_as_far(kept.all, @all, from, steps.count)
  }

  kept
}

fn Links.push(edit self, link: Link) {
  @all.push(link)
  @onward.get_or_insert(link.other.letters, []).push(link.subject.letters)
  if link.relation is :same {
    @onward.get_or_insert(link.subject.letters, []).push(link.other.letters)
  }
}

// Returns the letters of each subject that a conflict with this one reaches.
pub fn Links.reach(self, subject: Name) -> Set<Text> {
  claim every to: Text { result.has(to) == reaches(@all, subject.letters, to) }

  found = @reach_of_any([subject])
  proof all_are_reached(@all, subject.letters, found.keys(), found.size)
  prove every steps: Steps {
    every to: Text {
      if reaches_within(@all, subject.letters, to, steps.count) { found.has(to) }
    }
  } by {
    none_is_missed(@all, subject.letters, found, steps.count)
  }

  found
}

// Returns the letters of each subject that a conflict with any of these reaches.
pub fn Links.reach_of_any(self, subjects: [Name]) -> Set<Text> {
  graph.reachable(subjects.map(subject => subject.letters), from => @onward.get(from) else [])
}
