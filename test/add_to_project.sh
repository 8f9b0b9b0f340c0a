#!/bin/sh
# Does what a new user does: adds the package to an empty project, and runs README.md's example.
#
# `stet add` checks the package for itself, and can reject what `stet prove` accepts here.
set -eu

package=$PWD
scratch=$(mktemp -d)
trap 'rm -rf "$scratch"' EXIT

# A new user has none of this project's proofs in their cache.
export STET_CACHE="$scratch/cache"

fail() {
  echo "$1" >&2
  exit 1
}

stet new "$scratch/project" tool empty > /dev/null
cd "$scratch/project"

status=0
printed=$(stet add "$package" local/state_chances 2>&1) || status=$?
echo "$printed"
[ "$status" = 0 ] || fail "adding the package ended with status $status"
case $printed in
  *error* | *warning* | *"NOT "*) fail "adding the package printed a complaint" ;;
esac

awk '/^```$/ { exit } is_code { print } /^```stet$/ { is_code = 1 }' "$package/README.md" > src/main.stet
stet build -o "$scratch/example"
printed=$("$scratch/example")
[ "$printed" = "$(printf '%s\n' 0.0253 1.4020 34.7613 0.0606)" ] || fail "the example printed $printed"
