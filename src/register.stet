// Reads the file of assets. sheet.stet splits it into rows, and row.stet reads each one.
part revision_proofs, closed_years

import ./entry { Disposal, Entry, Mistake, Revision }
import ./row { Row }
import ./sheet

// The failure for a file that can't be used. Its mistakes are in the file's order.
pub data BadFile { mistakes: List<Mistake> }

// What the rows say, before the revisions and disposals are matched to their assets.
type Listing { entries: Map<Text, Entry>, revisions: List<Revision>, disposals: List<Disposal> }

fn add_asset(edit entries: Map<Text, Entry>, row: Row) {
  entry = row.entry()
  if entries.get(entry.name) is some(first) {
    hint = "to revise its life, leave cost, salvage and rate empty"
    fail row.mistake("\"{entry.name}\" is already an asset, on line {first.line}; {hint}")
  }

  entries[entry.name] = entry
}

// Whether there's one entry for each asset's row, in the same order.
spec fn are_listed(rows: [Row], entries: [Entry]) -> Bool {
  assets = rows.filter(row => row.kind() is :asset)
  entries.size == assets.size and every i, row in assets { row.gives_entry(entries[i]) }
}

spec fn are_revisions_of(rows: [Row], revisions: [Revision]) -> Bool {
  (every revision in revisions {
    any row in rows { row.gives_revision(revision) }
  })
    and every row in rows {
      if row.kind() is :revision {
        any revision in revisions { row.gives_revision(revision) }
      }
    }
}

spec fn are_disposals_of(rows: [Row], disposals: [Disposal]) -> Bool {
  (every disposal in disposals {
    any row in rows { row.gives_disposal(disposal) }
  })
    and every row in rows {
      if row.kind() is :disposal {
        any disposal in disposals { row.gives_disposal(disposal) }
      }
    }
}

// Fails with every bad row.
fn listing_of(rows: [Row]) -> Listing {
  claim if succeeds { are_listed(rows, result.entries.values()) }
  claim if succeeds { are_revisions_of(rows, result.revisions) }
  claim if succeeds { are_disposals_of(rows, result.disposals) }
  claim if succeeds {
    every name, entry in result.entries {
      entry.name == name and entry.revisions.is_empty() and entry.disposal is none
    }
  }

  var entries = Map<Text, Entry>(), revisions = List<Revision>(), disposals = List<Disposal>()
  var mistakes = List<Mistake>()
  for at, row in rows {
    invariant if mistakes.is_empty() { are_listed(rows[..at], entries.values()) }
    invariant if mistakes.is_empty() { are_revisions_of(rows[..at], revisions) }
    invariant if mistakes.is_empty() { are_disposals_of(rows[..at], disposals) }

    {
      match row.kind() {
        :asset => add_asset(edit entries, row)
        :revision => revisions.push(row.revision())
        :disposal => disposals.push(row.disposal())
      }
    } catch mistake {
      mistakes.push(mistake)
    }
  }

  if not mistakes.is_empty() { fail BadFile { mistakes } }
  Listing { entries, revisions, disposals }
}

fn no_such_asset(name: Str) -> Text { "no row gives a cost, salvage and rate for \"{name}\"" }

fn add_disposal(edit entries: Map<Text, Entry>, disposal: Disposal) {
  proved require every name, entry in entries { entry.name == name and entry.revisions.is_empty() }

  edit entry = entries.get(disposal.name) else fail disposal.mistake(no_such_asset(disposal.name))
  entry.dispose(disposal)
}

// Whether the same assets are in the same order, with the same figures.
spec fn have_same_terms(now: [Entry], was: [Entry]) -> Bool {
  now.size == was.size and every i, entry in now { entry.has_same_terms(was[i]) }
}

// Gives each disposal to the asset that it names, and returns all that can't be followed.
fn add_disposals(edit entries: Map<Text, Entry>, disposals: [Disposal]) -> List<Mistake> {
  proved require every name, entry in entries {
    entry.name == name and entry.revisions.is_empty() and entry.disposal is none
  }

  claim have_same_terms(entries.values(), (old entries).values())
  claim every name, entry in entries {
    entry.name == name
      and entry.revisions.is_empty()
      and if entry.disposal is some(disposal) { disposals.has(disposal) }
  }

  claim if result.is_empty() {
    every disposal in disposals {
      any entry in entries.values() { entry.disposal == disposal }
    }
  }

  var mistakes = List<Mistake>()
  by_date = disposals.sorted_by(disposal => disposal.date)
  for at, disposal in by_date {
    invariant every name, entry in entries {
      entry.name == name
        and entry.revisions.is_empty()
        and if entry.disposal is some(done) { by_date[..at].has(done) }
    }

    invariant if mistakes.is_empty() {
      every done in by_date[..at] {
        entries.get(done.name) is some(entry) and entry.disposal == done
      }
    }

    add_disposal(edit entries, disposal) catch mistake { mistakes.push(mistake) }
  }

  mistakes
}

fn add_revision(edit entries: Map<Text, Entry>, revision: Revision) {
  proved require every name, entry in entries {
    entry.name == name and every earlier in entry.revisions { earlier.date <= revision.date }
  }

  edit entry = entries.get(revision.name) else fail revision.mistake(no_such_asset(revision.name))
  entry.revise(revision)
}

// Gives each revision to the asset that it names, and returns all that can't be followed.
fn add_revisions(edit entries: Map<Text, Entry>, revisions: [Revision]) -> List<Mistake> {
  proved require every name, entry in entries { entry.name == name and entry.revisions.is_empty() }
  spec unrevised = (old entries).values()
  claim have_same_terms(entries.values(), unrevised)
  claim every i, entry in entries.values() { entry.disposal == unrevised[i].disposal }
  claim every name, entry in entries {
    entry.name == name and every revision in entry.revisions { revisions.has(revision) }
  }

  claim if result.is_empty() {
    every revision in revisions {
      any entry in entries.values() { entry.revisions.has(revision) }
    }
  }

  var mistakes = List<Mistake>()
  by_date = revisions.sorted_by(revision => revision.date)
  for at, revision in by_date {
    invariant every name, entry in entries {
      entry.name == name and every done in entry.revisions { by_date[..at].has(done) }
    }

    invariant if mistakes.is_empty() {
      every done in by_date[..at] {
        entries.get(done.name) is some(entry) and entry.revisions.has(done)
      }
    }

    add_revision(edit entries, revision) catch mistake { mistakes.push(mistake) }
  }

  mistakes
}

// Gives each revision and disposal to its asset, or fails with all that can't be followed.
fn matched(
  take entries: Map<Text, Entry>,
  revisions: [Revision],
  disposals: [Disposal],
) -> List<Entry> {
  proved require every name, entry in entries {
    entry.name == name and entry.revisions.is_empty() and entry.disposal is none
  }

  claim if succeeds { have_same_terms(result, (old entries).values()) }
  claim if succeeds {
    every entry in result {
      (every revision in entry.revisions { revisions.has(revision) })
        and if entry.disposal is some(disposal) { disposals.has(disposal) }
    }
  }

  claim if succeeds {
    (every revision in revisions {
      any entry in result { entry.revisions.has(revision) }
    })
      and every disposal in disposals {
        any entry in result { entry.disposal == disposal }
      }
  }

  var mistakes = add_disposals(edit entries, disposals)
  mistakes += add_revisions(edit entries, revisions)
  if not mistakes.is_empty() {
    fail BadFile { mistakes: mistakes.sorted_by(each => each.line) }
  }

  entries.values()
}

// Whether the entries say all that the rows say, and nothing else. An entry can only hold a
// revision or a disposal that has its name.
spec fn are_entries_of(rows: [Row], entries: [Entry]) -> Bool {
  are_listed(rows, entries)
    and (every j in 0..entries.size {
      every i in 0..j { entries[i].name != entries[j].name }
    })
    and (every entry in entries {
      every revision in entry.revisions {
        any row in rows { row.gives_revision(revision) }
      }
    })
    and (every entry in entries {
      if entry.disposal is some(disposal) {
        any row in rows { row.gives_disposal(disposal) }
      }
    })
    and (every row in rows {
      if row.kind() is :revision {
        any entry in entries {
          any revision in entry.revisions { row.gives_revision(revision) }
        }
      }
    })
    and every row in rows {
      if row.kind() is :disposal {
        any entry in entries {
          entry.disposal is some(disposal) and row.gives_disposal(disposal)
        }
      }
    }
}

// Returns the assets in the file's order, or fails with BadFile.
pub fn read(text: Str) -> List<Entry> {
  // No quote joins two lines into one row.
  claim if succeeds { sheet.are_line_breaks_unquoted(text) }
  claim if succeeds {
    sheet.read_rows(text) returns rows and are_entries_of(rows, result)
  }

  rows = sheet.read_rows(text) catch mistake { fail BadFile { mistakes: [mistake] } }

  // Bad rows are reported first and alone, or the revisions of an asset with a bad row would be
  // reported as having no asset.
  Listing { entries, revisions, disposals } = take listing_of(rows)
  matched(entries, revisions, disposals)
}
