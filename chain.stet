// Transformations, and the chains that are made of them. A system is named by the caller's own code
// for it, such as "EPSG:4326", and codes are compared exactly.

import json { Json }
import ./area { Area, Direction }

pub type Millimetres = Int where 0 <= it

// A published transformation, as a lookup lists it under the system that it leaves. `accuracy_mm`
// is its error, so a smaller number is better. One that has no backward accuracy is one-way.
pub data Transformation {
  code: Text,
  to: Text,
  accuracy_mm: Millimetres,
  area: Area,
  backward_accuracy_mm: Millimetres? = none,
}

// A transformation as it's published, with the system that it leaves. The second lookup lists these
// under the system that they arrive at.
pub data Published { from: Text, transformation: Transformation }

// A hop is given as it's travelled. So a backward one keeps the published code and area, but has
// the two systems swapped, and the two accuracies.
pub data Hop { from: Text, transformation: Transformation, is_backward: Bool = false }

// The hops are in the order to apply them. `accuracy_mm` is the sum of their accuracies, in a type
// that's wide enough for any chain.
pub data Chain { hops: List<Hop>, accuracy_mm: i128 } where 0 <= accuracy_mm

// Callers save these, so renaming a field would stop their files from being read.
pub Transformation is Json
pub Hop is Json
pub Chain is Json

// A hop that couldn't be used, because the point lies in that direction from its area of use.
pub data Rejection { hop: Hop, direction: Direction }

// A transformation that would have taken the point to `published.from`, if it could be run
// backward.
pub data OneWay { published: Published }

// `rejected` has every hop whose area excludes the point, among those that leave the source or a
// system that the point can be moved to. If it's empty, no choice of point would have helped.
//
// `one_way` has every one-way transformation whose area includes the point, and that arrives at
// such a system from one that the point can't get to. It's empty if there's no second lookup.
//
// `is_target_unknown` means that neither of two lookups lists anything for the target, and no
// reported hop ends there. With just one lookup, it's always false.
pub data NoChain {
  source: Text,
  target: Text,
  rejected: List<Rejection>,
  one_way: List<OneWay> = [],
  is_target_unknown: Bool = false,
}

// The second lookup listed this entry under `system`, though it arrives somewhere else.
pub data Misfiled { system: Text, published: Published }

// A hop ends at `from`, but the next one starts at `to`. `after_hop` counts the hops from 1.
pub data Gap { after_hop: Size, from: Text, to: Text }

// A chain can't be retraced. If it has a gap, `gap` is the first, and `one_way` is empty. Otherwise
// `one_way` has its one-way transformations, in the order that the way home would meet them.
pub data NoWayHome { one_way: List<OneWay>, gap: Gap? = none }

// Returns the hop that runs it backward, or none if it's one-way.
internal fn Published.reversed(self) -> Hop? { hop_back(@from, @transformation, is_backward: true) }

// Returns the hop that runs the same transformation the other way, or none if that's one-way.
internal fn Hop.reversed(self) -> Hop? {
  hop_back(@from, @transformation, is_backward: not @is_backward)
}

fn hop_back(from: Str, outward: Transformation, is_backward: Bool) -> Hop? {
  Transformation { code, to, accuracy_mm, area, backward_accuracy_mm } = outward
  transformation = Transformation {
    code,
    to: from,
    accuracy_mm: try backward_accuracy_mm,
    area,
    backward_accuracy_mm: accuracy_mm,
  }

  Hop { from: to, transformation, is_backward }
}

internal fn Chain.first_gap(self) -> Gap? {
  for at in 1..@hops.size {
    from = @hops[at - 1].transformation.to
    to = @hops[at].from
    if from != to { return Gap { after_hop: at, from, to } }
  }

  none
}

// Where each kind of reported hop would have taken the point.
fn Rejection.end(self) -> Str { @hop.transformation.to }
fn OneWay.end(self) -> Str { @published.from }

internal fn NoChain.reports_hop_to_target(self) -> Bool {
  @rejected.any(rejection => rejection.end() == @target)
    or @one_way.any(one_way => one_way.end() == @target)
}

pub Hop is Shown {
  fn text(self) -> Text {
    Transformation { code, to, accuracy_mm, .. } = @transformation
    "{@from} -> {to} by {code}{if @is_backward { " reversed" } else { "" }} ({accuracy_mm} mm)"
  }
}

pub Rejection is Shown {
  fn text(self) -> Text {
    "{@hop}: the point is {@direction} of its area of use, {@hop.transformation.area}"
  }
}

pub OneWay is Shown {
  fn text(self) -> Text {
    Published { from, transformation } = @published
    "{transformation.to} -> {from} by {transformation.code} reversed: it can't be run backward"
  }
}

// A hub can reject a thousand hops, and nobody would read them all in a message.
const max_shown = 10

// A failure's message. It stays on one line, since a log would escape any line breaks.
fn message(take opening: Text, reports: [any Shown]) -> Text {
  var text = opening
  for report in reports.first_items(max_shown) { text.add("; rejected {report}") }
  if reports.size > max_shown { text.add("; and {reports.size - max_shown} more") }
  text
}

// A hop of either kind that a NoChain reports.
type Report = rejection(read Rejection) | one_way(read OneWay)

fn Report.end(self) -> Str {
  match self {
    :rejection(rejection) => rejection.end()
    :one_way(one_way) => one_way.end()
  }
}

Report is Shown {
  fn text(self) -> Text {
    match self {
      :rejection(rejection) => rejection.text()
      :one_way(one_way) => one_way.text()
    }
  }
}

pub NoChain is Shown {
  fn text(self) -> Text {
    headline = "no chain from {@source} to {@target}"
    if @is_target_unknown { return "{headline}: the catalogue doesn't know {@target}" }

    var reports = List<Report>()
    for rejection in @rejected { reports.push(:rejection(rejection)) }
    for one_way in @one_way { reports.push(:one_way(one_way)) }
    if reports.is_empty() { return "{headline}: the catalogue doesn't link them" }

    // If they don't all fit, those that end at the target come first.
    if reports.size > max_shown { reports.sort_by(report => report.end() != @target) }
    opening = if @rejected.is_empty() { headline } else { "{headline} for this point" }
    message(opening, reports)
  }
}

pub Misfiled is Shown {
  fn text(self) -> Text {
    Transformation { code, to, .. } = @published.transformation
    "the second lookup lists {code} under {@system}, but it arrives at {to}"
  }
}

pub Gap is Shown {
  fn text(self) -> Text {
    "hop {@after_hop} ends at {@from}, but hop {@after_hop + 1} starts at {@to}"
  }
}

pub NoWayHome is Shown {
  fn text(self) -> Text {
    headline = "the chain can't be retraced"
    if @gap is some(gap) { "{headline}; {gap}" } else { message(headline, @one_way) }
  }
}
