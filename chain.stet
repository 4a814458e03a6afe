// Transformations, and the chains that are made of them. A system is named by the caller's own code
// for it, such as "EPSG:4326", and codes are compared exactly.

import ./area { Area, Direction }

pub type Millimetres = Int where 0 <= it

// A published transformation, as a lookup lists it under the system that it leaves. `accuracy_mm`
// is its error, so a smaller number is better. One that has no backward accuracy is one-way.
pub data Transformation {
  code: Text,
  to: Text,
  accuracy_mm: Millimetres,
  area: Area,
  backward_accuracy_mm: Millimetres? = none,
}

pub data Hop { from: Text, transformation: Transformation }

// The hops are in the order to apply them. `accuracy_mm` is the sum of their accuracies, in a type
// that's wide enough for any chain.
pub data Chain { hops: List<Hop>, accuracy_mm: i128 }

// A hop that couldn't be used, because the point lies in that direction from its area of use.
pub data Rejection { hop: Hop, direction: Direction }

// `rejected` has every hop whose area excludes the point, among those that leave the source or a
// system that the point can be moved to. If it's empty, no choice of point would have helped.
pub data NoChain { source: Text, target: Text, rejected: List<Rejection> }

pub Hop is Shown {
  fn text(self) -> Text {
    "{@from} -> {@transformation.to} by {@transformation.code} ({@transformation.accuracy_mm} mm)"
  }
}

pub Rejection is Shown {
  fn text(self) -> Text {
    "{@hop}: the point is {@direction} of its area of use, {@hop.transformation.area}"
  }
}

// A hub can reject a thousand hops, and nobody would read them all in a message.
const max_shown = 10

// This is one line, since a log would escape any line breaks.
pub NoChain is Shown {
  fn text(self) -> Text {
    headline = "no chain from {@source} to {@target}"
    if @rejected.is_empty() { return "{headline}: the catalogue doesn't link them" }

    opening = "{headline} for this point"
    count = @rejected.size
    if count <= max_shown { return opening + @reasons(_ => true).join("") }

    reasons = @reasons(end => end == @target) + @reasons(end => end != @target)
    opening + reasons.first_items(max_shown).join("") + "; and {count - max_shown} more"
  }
}

// The message's part for each reported hop that would end at a wanted system.
fn NoChain.reasons(self, is_wanted: fn(Str) -> Bool) -> List<Text> {
  @rejected.filter_map(rejection => {
    if is_wanted(rejection.hop.transformation.to) { "; rejected {rejection}" } else { none }
  })
}
