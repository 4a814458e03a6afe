#!/bin/sh
# Releases a program that has added this package. Its release checks the package again, with less of
# the proofs than our own has, so it can be refused though everything here passes. Its calls name
# their failures and read their fields, so a new type of failure would also stop it from building.

set -eu

package=$PWD
folder=$(mktemp -d)
trap 'rm -rf "$folder"' EXIT

cd "$folder"
cp "$package/package.stet" .
mkdir src
cat > src/main.stet <<'END'
must only panic explicitly

import survey/datum_chain { Chain, NoChain, NoWayHome, Point, Transformation }

pub fn outward(catalogue: Map<Text, List<Transformation>>, point: Point) -> Chain fails NoChain {
  claim never panics
  claim if succeeds {
    every hop in result.hops { hop.transformation.area.includes(point) }
  }

  datum_chain.plan("A", "B", point, system => catalogue.get(system) else [])
}

fn home(chain: Chain) -> Chain fails NoWayHome {
  claim never panics

  datum_chain.retrace(chain)
}

fn main() {
  chain = outward(Map(), Point { latitude: 0, longitude: 0 }) catch e {
    return Console.print("{e.rejected.size} rejected")
  }

  _ = home(chain) catch e { return Console.print("{e.one_way.size} one-way") }
}
END

stet add "$package" survey/datum_chain
stet release
