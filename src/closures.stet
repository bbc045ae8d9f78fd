// The periods in which no mortar may be laid, and the weeks that they close.
import json { Json }
import time { Date }
import ./weeks

// It includes both dates.
pub data Period is Json { from: Date, to: Date } where from <= to, "can't end before it starts"

// They're as the engineer sent them, so they may overlap and be in any order.
pub type Closures = List<Period> where it.size <= 200

// Whether any of the week's days is in a period. This is for claims.
pub spec fn is_closed(closures: [Period], week: Int) -> Bool {
  monday = weeks.day_number_of_monday(week)
  closures.any(
    period => period.from.day_number() <= monday + 6 and monday <= period.to.day_number()
  )
}

data Span { first: Int, last: Int }

// Staging may ask about millions of weeks, so this is kept in an order that's quick to search.
pub type ClosedWeeks { spans: List<Span> }
  claim every j in 0..@spans.size {
    every i in 0..j {
      @spans[i].first <= @spans[j].first and @spans[i].last < @spans[j].last
    }
  }

pub spec fn ClosedWeeks.covers(self, week: Int) -> Bool {
  @spans.any(span => span.first <= week <= span.last)
}

pub fn ClosedWeeks.new(closures: [Period]) -> ClosedWeeks {
  claim every week: Int { result.covers(week) == is_closed(closures, week) }

  ordered = closures
    .map(period => Span { first: weeks.week_of(period.from), last: weeks.week_of(period.to) })
    .sorted_by(span => span.first)
  var spans = List<Span>()
  prove every week: Int {
    ordered.any(span => span.first <= week <= span.last) == is_closed(closures, week)
  }

  for at, span in ordered {
    invariant every kept in spans { ordered[..at].has(kept) }
    invariant every done in ordered[..at] {
      any kept in spans { kept.first <= done.first and done.last <= kept.last }
    }

    // One that lies inside an earlier span is left out.
    if spans.last() is not some(previous) or previous.last < span.last { spans.push(span) }
  }

  ClosedWeeks { spans }
}

// The last week of a period that closes this one, or none if it's open.
pub fn ClosedWeeks.closed_until(self, week: Int) -> Int? {
  claim (result is not none) == @covers(week)
  claim if result is some(last) {
    week <= last and every later in week..last + 1 { @covers(later) }
  }

  span = try @spans.get(@spans.partition_point(span => span.last < week))
  if span.first <= week { span.last } else { none }
}

pub fn ClosedWeeks.has(self, week: Int) -> Bool { @closed_until(week) is not none }
