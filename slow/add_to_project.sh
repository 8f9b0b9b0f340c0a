#!/bin/sh
# Does what a new user does: adds the package to an empty project, runs README.md's examples, and
# builds a program of their own. Each of those checks the package again, and can reject what
# `stet prove` accepts here. An argument names a command to run in place of that last build.
# Run this from the package's folder, after any change to the code or its claims.
set -eu

package=$PWD
scratch=$(mktemp -d)
trap 'rm -rf "$scratch"' EXIT

# A new user has none of this project's proofs in their cache.
export STET_CACHE="$scratch/cache"

fail() {
  echo "$1" >&2
  exit 1
}

stet new "$scratch/project" tool empty > /dev/null
cd "$scratch/project"

status=0
printed=$(stet add "$package" local/state_chances 2>&1) || status=$?
echo "$printed"
[ "$status" = 0 ] || fail "adding the package ended with status $status"
case $printed in
  *error* | *warning* | *"NOT "*) fail "adding the package printed a complaint" ;;
esac

# Runs the numbered block of code, which should print the other arguments.
run_example() {
  awk -v wanted="$1" '/^```$/ { is_code = 0 } is_code { print }
    /^```stet$/ { is_code = ++count == wanted }' "$package/README.md" > src/main.stet
  shift
  stet build -o "$scratch/example"
  printed=$("$scratch/example")
  [ "$printed" = "$(printf '%s\n' "$@")" ] || fail "an example printed $printed"
}

run_example 1 0.0253 1.4020 34.7613 0.0606
run_example 2 0.4718 102.3706 0.3738
run_example 3 0.1434

# Generic code is checked for each type of state, so this makes every call with several. Its `must`
# line has a release prove the package's guards for them.
cat > src/main.stet << 'END'
must only panic explicitly

import local/state_chances {
  Limits, Model, Outcome, Period, Schedule, ScheduledModel, Start, Transition,
}

data Room { floor: Int, name: Text }
type Machine = up | down

fn swap_between<State: Key + Copy + Owned>(
  state: State,
  first: State,
  second: State,
) -> List<Transition<State>> {
  [Transition { to: if state == first { second } else { first }, rate: 1.0 }]
}

fn ask_everything<State: Key + Copy + Owned>(first: State, second: State) {
  var model = Model<State>.new(first, swap_between<State>(_, first, second))
  for snapshot in model.at([1.0], Limits {}) {
    _ = snapshot.chance(state => state == second)
    _ = snapshot.time_in(state => state == second)
    _ = snapshot.reward(_ => 1.0)
  }

  _ = model.first_arrival([1.0], state => state == second, Limits {})
  _ = model.last_refused()

  starts: List<Start<State>> =
    [Start { state: first, chance: 0.5 }, Start { state: second, chance: 0.5 }]
  var mixed = Model<State>.from_starts(starts, swap_between<State>(_, first, second))
  _ = mixed.at([1.0], Limits {})
}

fn to_floor(room: Room, floor: Int) -> List<Transition<Room>> {
  [Transition { to: Room { ..room, floor }, rate: 1.0 }]
}

fn rename(room: Room, name: Text) -> List<Outcome<Room>> {
  [Outcome { to: Room { ..room, name }, chance: 0.5 }]
}

fn ask_on_schedules(start: Room) {
  plain = Schedule<Int>.new([Period { end: 1.0, kind: 1 }], :keep_last_kind)
  var model = ScheduledModel<Room, Int>.new(start, plain, to_floor)
  _ = model.first_arrival([2.0], room => room.floor == 1, Limits {})

  eventful = Schedule<Int, Text>.new([Period { end: 1.0, kind: 1, event: "attic" }], :start_over)
  var other = ScheduledModel.with_events(start, eventful, to_floor, rename)
  for snapshot in other.at([2.0], Limits {}) {
    _ = snapshot.time_in(((room, floor)) => room.floor == floor)
    _ = snapshot.reward(_ => 1.0)
  }

  _ = other.last_refused()

  starts: List<Start<Room>> = [Start { state: start, chance: 1.0 }]
  _ = ScheduledModel<Room, Int>.from_starts(starts, plain, to_floor)
  _ = ScheduledModel.from_starts_with_events(starts, eventful, to_floor, rename)
}

fn main() {
  ask_on_schedules(Room { floor: 0, name: "hall" })
  ask_everything<Text>("a", "b")
  ask_everything<Machine>(:up, :down)
  ask_everything<Room>(Room { floor: 0, name: "hall" }, Room { floor: 1, name: "attic" })
}
END
stet "${1:-build}"
