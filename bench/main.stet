// Times large models of several shapes. Name some of them as arguments to run only those.

import state_chances { Limits, Model, Transition }

fn counter(count: Int) -> List<Transition<Int>> { [Transition { to: count + 1, rate: 1.0 }] }

fn crowd(size: Int) -> List<Transition<Int>> {
  [Transition { to: size + 1, rate: 10_000.0 }, Transition { to: size - 1, rate: F64(size) }]
}

fn repairs(failed: Int) -> List<Transition<Int>> {
  [
    Transition { to: failed + 1, rate: F64(4 - failed) * 0.001 },
    Transition { to: failed - 1, rate: if failed > 0 { 100.0 } else { 0.0 } },
  ]
}

fn space(point: (Int, Int, Int)) -> List<Transition<(Int, Int, Int)>> {
  (x, y, z) = point
  [(x + 1, y, z), (x - 1, y, z), (x, y + 1, z), (x, y - 1, z), (x, y, z + 1), (x, y, z - 1)].map(
    to => Transition { to, rate: 1.0 }
  )
}

fn tree(node: Int) -> List<Transition<Int>> {
  [Transition { to: 2 * node, rate: 0.7 }, Transition { to: 2 * node + 1, rate: 0.3 }]
}

fn fan(node: Int) -> List<Transition<Int>> {
  if node > 0 { return [] }
  List.filled_by(2_000_000, at => Transition { to: at + 1, rate: 1.0 / F64(at + 1) })
}

fn measure<State: Key + Copy + Owned>(name: Str, take model: Model<State>, times: [F64]) {
  chosen = Env.args()
  if not chosen.is_empty() and not chosen.any(arg => arg == name) { return }

  started = Clock.monotonic()
  last = model.at(times, Limits {})[times.size - 1]
  elapsed = Clock.monotonic() - started
  Console.print("{name}: {last.explored_count} states, remainder {last.remainder}, in {elapsed}")
}

fn main() {
  measure("wave", Model<Int>.new(0, counter), [100_000.0])
  measure("rising", Model<Int>.new(0, crowd), [5.0])
  measure("stiff", Model<Int>.new(0, repairs), [87_600.0])
  measure("curve", Model.new((0, 0, 0), space), List.filled_by(200, at => F64(at + 1) / 50.0))
  measure("space", Model.new((0, 0, 0), space), [25.0])
  measure("overfull", Model.new((0, 0, 0), space), [60.0])
  measure("tree", Model<Int>.new(1, tree), [15.0])
  measure("fan", Model<Int>.new(0, fan), [1.0])
}
