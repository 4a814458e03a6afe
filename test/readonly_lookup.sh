#!/bin/sh
# Planning never changes the catalogue, because a lookup that would isn't allowed to compile. No
# test in Stet can hold such a lookup, so this writes callers of `plan` and has the compiler judge
# them. The ones that only read show that the others are refused for their lookup alone.

set -eu

mkdir -p tmp
folder=$(mktemp -d tmp/readonly_lookup_XXXXXX)
trap 'rm -rf "$folder"' EXIT

# Checks a program in which the lookup $1, `first` or `second`, starts with the statement $2. It
# prints the compiler's report, and fails if the program is refused.
check_lookup() {
  case $1 in
    first) entry=Transformation call='plan("A", "B", point,' ;;
    second) entry=Published call='plan_both_ways("A", "B", point, _ => [],' ;;
  esac

  cat > "$folder/caller.stet" <<END
import datum_chain { Point, $entry }
import io

port Registry {
  knows(system: Str) readonly -> Bool
  forget(system: Str)
}

type MemoryRegistry { systems: Set<Text> }

MemoryRegistry is Registry {
  fn knows(self, system: Str) -> Bool { @systems.has(system) }
  fn forget(edit self, system: Str) { _ = @systems.swap_remove(system) }
}

fn main() {
  var catalogue = Map<Text, List<$entry>>()
  catalogue["A"] = []
  point = Point { latitude: 0, longitude: 0 }
  io.make_folders("catalogue")
  with Registry = MemoryRegistry { systems: Set() } {
    _ = datum_chain.$call system => {
      $2
      catalogue.get(system) else []
    })
  }
}
END
  stet check "$folder/caller.stet" 2>&1
}

fail() {
  printf '%s\n' "$@" >&2
  exit 1
}

# Takes the lookup and its statement.
expect_accepted() {
  report=$(check_lookup "$1" "$2") || fail "a $1 lookup that only reads was refused: $2" "$report"
}

# Takes those, and the error that the compiler has to give.
expect_refused() {
  if report=$(check_lookup "$1" "$2"); then
    fail "a $1 lookup that changes the catalogue was accepted: $2" "$report"
  fi

  case $report in
    *"error: $3:"*) ;;
    *) fail "a $1 lookup was refused, but not with $3: $2" "$report" ;;
  esac
}

for lookup in first second; do
  expect_accepted $lookup '_ = catalogue.has(system)'
  expect_refused $lookup '_ = catalogue.swap_remove(system)' capture-edited

  expect_accepted $lookup '_ = io.read("catalogue/A")'
  expect_refused $lookup 'io.save("catalogue/A", "")' effect-not-allowed
  expect_refused $lookup 'io.remove("catalogue/A")' effect-not-allowed

  expect_accepted $lookup '_ = Registry.knows(system)'
  expect_refused $lookup 'Registry.forget(system)' effect-not-allowed
done
