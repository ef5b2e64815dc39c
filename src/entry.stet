// An asset with what the file says about it. Only this module can change one, so the life that a
// schedule follows is always the one that's printed above it.
import time
import ./life { Life, month_of, year_past_calendar }
import ./money { Amount, Money, Rate }
import ./schedule { Asset }

pub data Mistake { line: Int, message: Text }

pub data Revision { name: Text, line: Int, date: time.Date, months: Int } where months > 0

pub fn Revision.mistake(self, message: Str) -> Mistake { Mistake { line: @line, message } }

pub data Disposal { name: Text, line: Int, date: time.Date, proceeds: Amount }

pub fn Disposal.mistake(self, message: Str) -> Mistake { Mistake { line: @line, message } }

// A loss is negative.
pub fn Disposal.gain(self, value_left: Amount) -> Money { @proceeds - value_left }

// The whole life in months, as the last revision in `month` or before it gives it.
pub spec fn months_as_of(original: Int, revisions: [Revision], month: Int) -> Int {
  last = revisions.last() else return original
  if month_of(last.date) <= month { return last.months }
  months_as_of(original, revisions[..revisions.size - 1], month)
}

pub spec fn are_in_order(revisions: [Revision]) -> Bool {
  every j in 0..revisions.size {
    every i in 0..j { revisions[i].date < revisions[j].date }
  }
}

pub type Entry {
  pub readonly name: Text,
  pub readonly line: Int,
  pub readonly start: time.Date,
  pub readonly original_months: Int,
  pub readonly revisions: List<Revision> = [],
  pub readonly disposal: Disposal? = none,
  pub readonly asset: Asset,
}
  // It holds no other asset's revision, none from before its start, and no two from one day.
  claim every revision in @revisions { revision.name == @name and @start <= revision.date }
  claim are_in_order(@revisions)
  claim @asset.life.is_in_order(@revisions.last()?.date else @start)

  // In every month, the life is the one that the latest revision so far gives.
  claim @asset.life.start() == month_of(@start)
  claim every month in month_of(@start)..year_past_calendar * 12 {
    @asset.life.expected_end(month)
      == month_of(@start) + months_as_of(@original_months, @revisions, month)
  }

  // A disposal is its own, and follows its start and every revision. The schedule stops only there.
  claim if @disposal is some(disposal) {
    disposal.name == @name
      and @start <= disposal.date
      and @asset.disposal_month == month_of(disposal.date)
      and every revision in @revisions { revision.date < disposal.date }
  } else {
    @asset.disposal_month is none
  }

pub fn Entry.new(
  name: Str,
  line: Int,
  start: time.Date,
  months: Int,
  cost: Amount,
  salvage: Amount,
  rate: Rate,
) -> Entry {
  require months > 0
  claim succeeds == (month_of(start) + months <= year_past_calendar * 12 and salvage <= cost)

  life = Life.starting(start, months) catch refusal {
    fail Mistake { line, message: refusal.message }
  }

  if salvage > cost {
    fail Mistake { line, message: "salvage, {salvage}, is more than the cost, {cost}" }
  }

  Entry { name, line, start, original_months: months, asset: Asset { cost, salvage, rate, life } }
}

// Whether two entries have the same figures, apart from their revisions and disposals.
pub spec fn Entry.has_same_terms(self, other: Entry) -> Bool {
  @name == other.name
    and @start == other.start
    and @original_months == other.original_months
    and @asset.cost == other.asset.cost
    and @asset.salvage == other.asset.salvage
    and @asset.rate == other.asset.rate
}

// A disposal has to be added before any revision.
pub fn Entry.dispose(edit self, disposal: Disposal) {
  require disposal.name == @name and @revisions.is_empty()
  claim succeeds == (@start <= disposal.date and old @disposal is none)
  claim @has_same_terms(old self) and @revisions.is_empty()
  claim if succeeds { @disposal == disposal } else { @disposal == old @disposal }

  if disposal.date < @start {
    fail disposal.mistake("the disposal is dated before the asset's start, {@start}")
  }

  if @disposal is some(first) {
    fail disposal.mistake("line {first.line} already disposes of this asset, on {first.date}")
  }

  @asset.disposal_month = month_of(disposal.date)
  @disposal = disposal
}

// Revisions have to be added in order of date.
pub fn Entry.revise(edit self, revision: Revision) {
  require revision.name == @name
  require if @revisions.last() is some(previous) { previous.date <= revision.date }
  spec month = month_of(revision.date)
  claim succeeds
    == (@start <= revision.date
      and (if @disposal is some(disposal) { revision.date < disposal.date })
      and (every earlier in old @revisions { earlier.date != revision.date })
      and month < (old @asset).life.end()
      and month < month_of(@start) + revision.months <= year_past_calendar * 12)
  claim @has_same_terms(old self) and @disposal == old @disposal
  claim @revisions == if succeeds { old @revisions + [revision] } else { old @revisions }

  if revision.date < @start {
    fail revision.mistake("the revision is dated before the asset's start, {@start}")
  }

  if @disposal is some(disposal) and disposal.date <= revision.date {
    fail revision.mistake(
      "the revision isn't dated before the asset's disposal, {disposal.date}, on line {disposal.line}"
    )
  }

  if @revisions.last() is some(previous) and previous.date == revision.date {
    fail revision.mistake("line {previous.line} already revises this asset on {revision.date}")
  }

  @asset.life.revise(revision.date, revision.months) catch refusal {
    fail revision.mistake(refusal.message)
  }

  @revisions.push(revision)
}
