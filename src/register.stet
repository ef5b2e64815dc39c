// Reads the file of assets. sheet.stet splits it into rows, row.stet reads each one, and
// matching.stet gives the revisions and disposals to their assets.
part register_rules, register_proofs

import ./entry { Entry, Mistake }
import ./matching { Change }
import ./row { Row }
import ./sheet

// The failure for a file that can't be used. Its mistakes are in the file's order.
pub data BadFile { mistakes: List<Mistake> }

// What the rows say, before the revisions and disposals are matched to their assets.
type Listing { entries: Map<Text, Entry>, changes: List<Change> }

fn add_asset(edit entries: Map<Text, Entry>, row: Row) {
  entry = row.entry()
  if entries.get(entry.name) is some(first) {
    hint = "to revise its life, leave cost, salvage and rate empty"
    fail row.mistake("\"{entry.name}\" is already an asset, on line {first.line}; {hint}")
  }

  entries[entry.name] = entry
}

// Fails with every bad row.
fn listing_of(rows: [Row]) -> Listing {
  claim if succeeds { are_assets_of(rows, result.entries.values()) }
  claim if succeeds { are_changes_of(rows, result.changes) }
  claim if succeeds { matching.are_unchanged(result.entries) }

  var entries = Map<Text, Entry>(), changes = List<Change>(), mistakes = List<Mistake>()
  for at, row in rows {
    invariant if mistakes.is_empty() { are_assets_of(rows[..at], entries.values()) }
    invariant if mistakes.is_empty() { are_changes_of(rows[..at], changes) }

    {
      match row.kind() {
        :asset => add_asset(edit entries, row)
        :revision => changes.push(:revision(row.revision()))
        :disposal => changes.push(:disposal(row.disposal()))
      }
    } catch mistake {
      mistakes.push(mistake)
    }
  }

  if not mistakes.is_empty() { fail BadFile { mistakes } }
  Listing { entries, changes }
}

// Returns the assets in the file's order, or fails with BadFile.
pub fn read(text: Str) -> List<Entry> {
  // No quote joins two lines into one row.
  claim if succeeds { sheet.are_line_breaks_unquoted(text) }
  claim if succeeds {
    sheet.read_rows(text) returns rows and are_entries_of(rows, result)
  }

  rows = sheet.read_rows(text) catch mistake { fail BadFile { mistakes: [mistake] } }

  // Bad rows are reported first and alone, or the revisions of an asset with a bad row would be
  // reported as having no asset.
  var listing = listing_of(rows)
  mistakes = matching.apply_all(edit listing.entries, take listing.changes)
  if not mistakes.is_empty() {
    fail BadFile { mistakes: mistakes.sorted_by(each => each.line) }
  }

  listing.entries.values()
}
