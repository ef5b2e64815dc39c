// An asset with what the file says about it. Only this module can change one, so the life that a
// schedule follows is always the one that's printed above it.
import time
import ./life { Life, month_of }
import ./money { Amount, Rate }
import ./schedule { Asset }

pub data Mistake { line: Int, message: Text }

pub data Revision { name: Text, line: Int, date: time.Date, months: Int } where months > 0

pub fn Revision.mistake(self, message: Str) -> Mistake { Mistake { line: @line, message } }

// The whole life in months, as the last revision in `month` or before it gives it.
pub spec fn months_as_of(original: Int, revisions: [Revision], month: Int) -> Int {
  last = revisions.last() else return original
  if month_of(last.date) <= month { return last.months }
  months_as_of(original, revisions[..revisions.size - 1], month)
}

pub spec fn are_in_order(revisions: [Revision]) -> Bool {
  every j in 0..revisions.size {
    every i in 0..j { revisions[i].date < revisions[j].date }
  }
}

pub type Entry {
  pub readonly name: Text,
  pub readonly line: Int,
  pub readonly start: time.Date,
  pub readonly original_months: Int,
  pub readonly revisions: List<Revision> = [],
  pub readonly asset: Asset,
}
  // It holds no other asset's revision, none from before its start, and no two from one day.
  claim every revision in @revisions { revision.name == @name and @start <= revision.date }
  claim are_in_order(@revisions)
  claim @asset.life.is_in_order(@revisions.last()?.date else @start)

  // In every month, the life is the one that the latest revision so far gives.
  claim @asset.life.start() == month_of(@start)
  claim every month in month_of(@start)..10_000 * 12 {
    @asset.life.expected_end(month)
      == month_of(@start) + months_as_of(@original_months, @revisions, month)
  }

pub fn Entry.new(
  name: Str,
  line: Int,
  start: time.Date,
  months: Int,
  cost: Amount,
  salvage: Amount,
  rate: Rate,
) -> Entry {
  require months > 0
  claim succeeds == (month_of(start) + months <= 10_000 * 12 and salvage <= cost)

  life = Life.starting(start, months) catch refusal {
    fail Mistake { line, message: refusal.message }
  }

  if salvage > cost {
    fail Mistake { line, message: "salvage, {salvage}, is more than the cost, {cost}" }
  }

  Entry { name, line, start, original_months: months, asset: Asset { cost, salvage, rate, life } }
}

// Whether two entries have the same figures, apart from their revisions.
pub spec fn Entry.has_same_terms(self, other: Entry) -> Bool {
  @name == other.name
    and @start == other.start
    and @original_months == other.original_months
    and @asset.cost == other.asset.cost
    and @asset.salvage == other.asset.salvage
    and @asset.rate == other.asset.rate
}

// Revisions have to be added in order of date.
pub fn Entry.revise(edit self, revision: Revision) {
  require revision.name == @name
  require if @revisions.last() is some(previous) { previous.date <= revision.date }
  spec month = month_of(revision.date)
  claim succeeds
    == (@start <= revision.date
      and (every earlier in old @revisions { earlier.date != revision.date })
      and month < (old @asset).life.end()
      and month < month_of(@start) + revision.months <= 10_000 * 12)
  claim @has_same_terms(old self)
  claim @revisions == if succeeds { old @revisions + [revision] } else { old @revisions }

  if revision.date < @start {
    fail revision.mistake("the revision is dated before the asset's start, {@start}")
  }

  if @revisions.last() is some(previous) and previous.date == revision.date {
    fail revision.mistake("line {previous.line} already revises this asset on {revision.date}")
  }

  @asset.life.revise(revision.date, revision.months) catch refusal {
    fail revision.mistake(refusal.message)
  }

  @revisions.push(revision)
}
