// Transformations, and the chains that are made of them. A system is named by the caller's own code
// for it, such as "EPSG:4326", and codes are compared exactly.

import ./area { Area }

pub type Millimetres = Int where 0 <= it

// A published transformation, as a lookup lists it under the system that it leaves. `accuracy_mm`
// is its error, so a smaller number is better.
pub data Transformation { code: Text, to: Text, accuracy_mm: Millimetres, area: Area }

pub data Hop { from: Text, transformation: Transformation }

// The hops are in the order to apply them. `accuracy_mm` is the sum of their accuracies, in a type
// that's wide enough for any chain.
pub data Chain { hops: List<Hop>, accuracy_mm: i128 }

pub data NoChain { source: Text, target: Text }
