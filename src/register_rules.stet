// Says what a right reading of the rows is, for the claims in register.stet. The program doesn't
// call this code.
part of register

// Whether there's one entry for each asset's row, in the same order.
spec fn are_assets_of(rows: [Row], entries: [Entry]) -> Bool {
  assets = rows.filter(row => row.kind() is :asset)
  entries.size == assets.size and every i, row in assets { row.gives_entry(entries[i]) }
}

spec fn gives_change(row: Row, change: Change) -> Bool {
  match change {
    :revision(revision) => row.gives_revision(revision)
    :disposal(disposal) => row.gives_disposal(disposal)
  }
}

// Whether each change comes from a row, and each row that isn't an asset's gives one.
spec fn are_changes_of(rows: [Row], changes: [Change]) -> Bool {
  (every change in changes {
    any row in rows { gives_change(row, change) }
  })
    and every row in rows {
      if row.kind() is not :asset {
        any change in changes { gives_change(row, change) }
      }
    }
}

// Whether the entries say all that the rows say, and nothing else. An entry can only hold a
// revision or a disposal that has its name.
spec fn are_entries_of(rows: [Row], entries: [Entry]) -> Bool {
  are_assets_of(rows, entries)
    and (every j in 0..entries.size {
      every i in 0..j { entries[i].name != entries[j].name }
    })
    and (every entry in entries {
      every revision in entry.revisions {
        any row in rows { row.gives_revision(revision) }
      }
    })
    and (every entry in entries {
      if entry.disposal is some(disposal) {
        any row in rows { row.gives_disposal(disposal) }
      }
    })
    and (every row in rows {
      if row.kind() is :revision {
        any entry in entries {
          any revision in entry.revisions { row.gives_revision(revision) }
        }
      }
    })
    and every row in rows {
      if row.kind() is :disposal {
        any entry in entries {
          entry.disposal is some(disposal) and row.gives_disposal(disposal)
        }
      }
    }
}
