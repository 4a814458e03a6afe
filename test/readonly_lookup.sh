#!/bin/sh
# Planning never changes the catalogue, because a lookup that would isn't allowed to compile. No
# test in Stet can hold such a lookup, so this writes callers of `plan` and has the compiler judge
# them. The ones that only read show that the others are refused for their lookup alone.

set -eu

mkdir -p tmp
folder=$(mktemp -d tmp/readonly_lookup_XXXXXX)
trap 'rm -rf "$folder"' EXIT

# Checks a program whose lookup starts with the statement $1, and leaves the verdict in $report.
# It's the second lookup if $earlier_lookup is set.
check_lookup() {
  cat > "$folder/caller.stet" <<END
import datum_chain { Point, $entry }
import io

port Registry {
  knows(system: Str) readonly -> Bool
  forget(system: Str)
}

type MemoryRegistry { systems: Set<Text> }

MemoryRegistry is Registry {
  fn knows(self, system: Str) -> Bool { @systems.has(system) }
  fn forget(edit self, system: Str) { _ = @systems.swap_remove(system) }
}

fn main() {
  var catalogue = Map<Text, List<$entry>>()
  catalogue["A"] = []
  point = Point { latitude: 0, longitude: 0 }
  io.make_folders("catalogue")
  with Registry = MemoryRegistry { systems: Set() } {
    _ = datum_chain.$plan("A", "B", point, $earlier_lookup system => {
      $1
      catalogue.get(system) else []
    })
  }
}
END
  report=$(stet check "$folder/caller.stet" 2>&1)
}

fail() {
  printf '%s\n%s\n' "$1" "$report" >&2
  exit 1
}

expect_accepted() {
  check_lookup "$1" || fail "a lookup that only reads was refused: $1"
}

# $2 is the error that the compiler has to give.
expect_refused() {
  if check_lookup "$1"; then fail "a lookup that changes the catalogue was accepted: $1"; fi
  case $report in
    *"error: $2:"*) ;;
    *) fail "a lookup was refused, but not with $2: $1" ;;
  esac
}

check_lookups() {
  expect_accepted '_ = catalogue.has(system)'
  expect_refused '_ = catalogue.swap_remove(system)' capture-edited

  expect_accepted '_ = io.read("catalogue/A")'
  expect_refused 'io.save("catalogue/A", "")' effect-not-allowed
  expect_refused 'io.remove("catalogue/A")' effect-not-allowed

  expect_accepted '_ = Registry.knows(system)'
  expect_refused 'Registry.forget(system)' effect-not-allowed
}

plan=plan earlier_lookup='' entry=Transformation
check_lookups

plan=plan_both_ways earlier_lookup='_ => [],' entry=Published
check_lookups
