fn repeating(ends: [Amount]) -> Timetable {
  spans = List.filled_by(ends.size, at => {
    start: Amount = if at == 0 { 0.0 } else { ends[at - 1] }
    Span { start, length: ends[at] - start, kind: at }
  })

  Timetable.new(spans, ends[ends.size - 1])
}

fn point(lap: F64, period: Size, elapsed: Amount) -> Point {
  Point { turn: Turn { lap, period }, elapsed }
}

test "a steady timetable's one period holds every time" {
  time: Amount = each(0.0, 5e-324, 1.0, F64.max_value())
  expect Timetable.steady().locate(time) == point(0.0, 0, time)
  Timetable.steady().check_lengths(time)
}

test "a period's end belongs to it, in every lap" {
  shift = repeating([3.0, 5.0, 8.0])
  expect shift.locate(0.0) == point(0.0, 0, 0.0)
  expect shift.locate(3.0) == point(0.0, 0, 3.0)
  expect shift.locate(3.5) == point(0.0, 1, 0.5)
  expect shift.locate(8.0) == point(0.0, 2, 3.0)
  expect shift.locate(8.5) == point(1.0, 0, 0.5)
  expect shift.locate(85.0) == point(10.0, 1, 2.0)
}

test "a time that's meant to be an end is one, however its decimals round" {
  hundredths = each(1..200)
  length = F64(hundredths) / 100.0
  timetable = repeating([length])
  for laps in 1..300 {
    Point { turn, elapsed } = timetable.locate(F64(laps * hundredths) / 100.0)
    expect turn.lap == F64(laps - 1) and elapsed.is_near(length, 1e-12)
    expect timetable.locate(F64(laps) * length * (1.0 + 1e-15)).turn.lap == F64(laps)
  }
}

test "whole numbers are exact, even where they're neighboring floats" {
  timetable = repeating([8e15])
  expect timetable.locate(8e15) == point(0.0, 0, 8e15)
  expect timetable.locate(8e15 + 1.0) == point(1.0, 0, 1.0)
}

test "an end isn't taken for the one just before it" {
  timetable = repeating([1.0, 1.0 + F64.epsilon(), 2.0])
  expect timetable.locate(1.0 + F64.epsilon()) == point(0.0, 1, F64.epsilon())
}

test "a later time is never at an earlier point" (tenths: u8, laps: u16) {
  length = F64(Int(tenths) + 2) / 10.0
  timetable = repeating([0.1, length])
  var time: Amount = (F64(laps) * length + each(0.1, length)) * (1.0 - 2e-15)
  for _ in 0..40 {
    early = timetable.locate(time)
    time = time.nextafter(F64.infinity())
    late = timetable.locate(time)
    expect late.turn == timetable.after(early.turn)
      or late.turn == early.turn and early.elapsed <= late.elapsed
  }
}

test "a period is too stiff once it's entered at a time that it would be lost in" {
  timetable = repeating([0.25, 1e17])
  timetable.check_lengths(1e17)
  expect timetable.check_lengths(1.5e17) fails TooStiff { .. }
  timetable.check_lengths(1.5e17) catch TooStiff { time, rate } {
    expect time == 1e17 and rate == 4.0
  }
}

test "a period that's late in the lap is judged by the lap before" {
  timetable = repeating([1.0, 1.0 + F64.epsilon(), 4.0])
  timetable.check_lengths(5.0)
  expect timetable.check_lengths(each(5.5, 8.5)) fails TooStiff { .. }
}

test "more laps than a number can count are too stiff" {
  expect repeating([each(1.0, 1e-300)]).check_lengths(each(1e16, 1e300)) fails TooStiff { .. }
  repeating([1.0]).check_lengths(9e15)
}
