// Gives each revision and disposal to the asset that it names.
import ./entry { Disposal, Entry, Mistake, Revision }

pub type Change = revision(Revision) | disposal(Disposal)

fn Change.name(self) -> Str {
  match self {
    :revision(revision) => revision.name
    :disposal(disposal) => disposal.name
  }
}

fn Change.lacks_asset(self) -> Mistake {
  line = match self {
    :revision(revision) => revision.line
    :disposal(disposal) => disposal.line
  }

  Mistake { line, message: "no row gives a cost, salvage and rate for \"{@name()}\"" }
}

const more_days_than_the_calendar = 4_000_000

// Changes are applied in this order. All the disposals come first, so that a revision that's dated
// on or after its asset's disposal is the row that's refused. Each kind then goes by date. This is
// one Int, since that sorts faster than a pair.
fn Change.turn(self) -> Int {
  match self {
    :disposal(disposal) => disposal.date.day_number()
    :revision(revision) => more_days_than_the_calendar + revision.date.day_number()
  }
}

// Whether each entry is under its own name, and has no revision or disposal yet.
pub spec fn are_unchanged(entries: Map<Text, Entry>) -> Bool { have_only(entries, []) }

// Whether each entry is under its own name, and has no revision or disposal other than these.
spec fn have_only(entries: Map<Text, Entry>, changes: [Change]) -> Bool {
  every name, entry in entries {
    entry.name == name
      and (every revision in entry.revisions { changes.has(:revision(revision)) })
      and if entry.disposal is some(disposal) { changes.has(:disposal(disposal)) }
  }
}

spec fn has_change(entry: Entry, change: Change) -> Bool {
  match change {
    :revision(revision) => entry.revisions.has(revision)
    :disposal(disposal) => entry.disposal == disposal
  }
}

// Whether each change is held by the entry that it names.
spec fn have_all(entries: Map<Text, Entry>, changes: [Change]) -> Bool {
  every change in changes {
    entries.get(change.name()) is some(entry) and has_change(entry, change)
  }
}

// Whether the same assets are in the same order, with the same figures.
spec fn have_same_terms(now: [Entry], was: [Entry]) -> Bool {
  now.size == was.size and every i, entry in now { entry.has_same_terms(was[i]) }
}

// Whether the change is in the order that an Entry needs: no revision comes before a disposal, or
// before an earlier revision.
spec fn is_next(change: Change, entry: Entry) -> Bool {
  every done in entry.revisions { change is :revision(revision) and done.date <= revision.date }
}

fn apply(edit entries: Map<Text, Entry>, change: Change) {
  proved require every name, entry in entries { entry.name == name and is_next(change, entry) }

  edit entry = entries.get(change.name()) else fail change.lacks_asset()
  match change {
    :revision(revision) => entry.revise(revision)
    :disposal(disposal) => entry.dispose(disposal)
  }
}

// Applies each change that can be followed, and returns a mistake for each of the others.
pub fn apply_all(edit entries: Map<Text, Entry>, take changes: List<Change>) -> List<Mistake> {
  proved require are_unchanged(entries)
  claim have_same_terms(entries.values(), (old entries).values())
  claim have_only(entries, old changes)
  claim if result.is_empty() {
    every change in old changes {
      any entry in entries.values() { has_change(entry, change) }
    }
  }

  var mistakes = List<Mistake>()
  changes.sort_by_int(change => change.turn())
  for at, change in changes {
    invariant have_only(entries, changes[..at])
    invariant if mistakes.is_empty() { have_all(entries, changes[..at]) }

    apply(edit entries, change) catch mistake { mistakes.push(mistake) }
  }

  mistakes
}
