// Lays a schedule's periods out in time, with their kinds and events by number.
//
// A time is turned into a period and the time since that began. So a period lasts just as long in
// every lap, however the times of its ends would round.

import ./amounts { Amount, is_amount }
import ./sweep { TooStiff }

// A time that's meant to be an end can miss it by this fraction of itself, since the time and the
// schedule's ends have each been rounded. 3 times 0.7 is less than 2.1, for one.
const rounding = 5e-16

// Kinds are numbered as they first come.
pub const first_kind = 0

// `start` is the time since the lap began. A period that's kept for good has an infinite length.
pub data Span { start: Amount, length: Amount, kind: Size, event: Size? = none }

// One period of one lap. The lap is a whole number, but a far time's can be beyond an Int.
pub data Turn { lap: F64 = 0.0, period: Size = 0 }

pub fn Turn.is_before(self, other: Turn) -> Bool { (@lap, @period) < (other.lap, other.period) }

// A time, as the turn that it's in and how much of that has passed.
pub data Point { turn: Turn, elapsed: Amount }

// If the schedule never starts over, its one lap has an infinite length.
pub type Timetable { spans: List<Span>, lap_length: Amount }

// One period, which never ends.
pub fn Timetable.steady() -> Timetable {
  Timetable.new([Span { start: 0.0, length: F64.infinity(), kind: first_kind }], F64.infinity())
}

// The first span starts at zero, and each of the others where the one before it ends.
pub fn Timetable.new(take spans: List<Span>, lap_length: Amount) -> Timetable {
  Timetable { spans, lap_length }
}

pub fn Timetable.span(self, turn: Turn) -> Span {
  @spans.get(turn.period) else panic("the turn came from this timetable")
}

pub fn Timetable.after(self, turn: Turn) -> Turn {
  if turn.period + 1 < @spans.size { return Turn { ..turn, period: turn.period + 1 } }
  Turn { lap: turn.lap + 1.0, period: 0 }
}

fn Timetable.before(self, turn: Turn) -> Turn {
  if turn.period > 0 { return Turn { ..turn, period: turn.period - 1 } }
  Turn { lap: turn.lap - 1.0, period: @last_begun(@lap_length) }
}

// Returns the time when a turn begins, rounded.
pub fn Timetable.start_of(self, turn: Turn) -> F64 {
  lap_start = if turn.lap > 0.0 { turn.lap * @lap_length } else { 0.0 }
  lap_start + @span(turn).start
}

// A period's end belongs to that period, and so does a time that's within rounding after it.
pub fn Timetable.locate(self, time: Amount) -> Point {
  // A float's remainder is exact.
  in_lap = time % @lap_length
  turn = Turn { lap: ((time - in_lap) / @lap_length).round(), period: @last_begun(in_lap) }
  elapsed = Amount.of(in_lap - @span(turn).start) else panic("the period has begun")

  // Two whole numbers are never taken for each other.
  is_at_an_end = time > 0.0 and elapsed <= time * rounding and elapsed < 1.0
  if not is_at_an_end { return Point { turn, elapsed } }
  ended = @before(turn)
  Point { turn: ended, elapsed: @span(ended).length }
}

fn Timetable.last_begun(self, in_lap: F64) -> Size {
  Size.of(@spans.partition_point(span => span.start <= in_lap) - 1)
    else panic("the first period starts at zero")
}

// Fails if a period that's entered by this time is shorter than the gap between one F64 and the
// next, at the time when it begins. The gaps only widen, so each period's latest turn decides.
pub fn Timetable.check_lengths(self, time: Amount) fails TooStiff {
  last = @locate(time).turn
  for period, span in @spans {
    lap = if period <= last.period { last.lap } else { last.lap - 1.0 }
    if lap < 0.0 { continue }

    // A count of laps can overflow.
    start = min(@start_of(Turn { lap, period }), time)
    if span.length < start.nextafter(F64.infinity()) - start {
      fail TooStiff { time: start, rate: 1.0 / span.length }
    }
  }
}
