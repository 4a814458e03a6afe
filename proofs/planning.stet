// What ties a search to the lookups that it's fed from.

part of datum_chain

// The search is for this request, and hasn't gone past its target.
spec fn is_looking_for(search: Search, source: Str, target: Str, point: Point) -> Bool {
  search.is_valid()
    and search.source == source
    and search.point == point
    and (search.current == target or not search.has_settled(target))
}

// The lookup has answered every time, and only about systems that the search has moved on from.
spec fn has_asked_first_lookup(search: Search) -> Bool {
  ask never failed
    and every ask(system, _) returned _ { search.has_settled(system) and system != search.current }
}

spec fn has_asked_second_lookup(search: Search) -> Bool {
  ask_second never failed and every ask_second(system, _) returned listed {
    search.has_settled(system) and system != search.current and all_arrive_at(listed, system)
  }
}

// The search holds nothing but what the lookups list, and all that they list for its settled
// systems.
spec fn has_read<E>(
  search: Search,
  leaving: readonly fn(Str) -> List<Transformation> fails E,
  arriving: readonly fn(Str) -> List<Published> fails E,
  including_current: Bool,
) -> Bool {
  (every hop in search.seen { is_listed(hop, leaving, arriving) })
    and (every hop: Hop {
      if search.has_settled(hop.from)
          and (including_current or hop.from != search.current)
          and is_listed(hop, leaving, arriving) {
        search.seen.has(hop)
      }
    })
    and (every one_way in search.one_way {
      search.has_settled(one_way.published.transformation.to)
        and is_listed_arriving(one_way.published, arriving)
        and is_one_way_for(one_way.published, search.point)
    })
    and every published: Published {
      if search.has_settled(published.transformation.to)
          and (including_current or published.transformation.to != search.current)
          and is_listed_arriving(published, arriving)
          and is_one_way_for(published, search.point) {
        search.one_way.has(OneWay { published })
      }
    }
}

// The search hasn't overlooked any route to its current system.
proof fn has_considered_every_route<E>(
  search: Search,
  leaving: readonly fn(Str) -> List<Transformation> fails E,
  arriving: readonly fn(Str) -> List<Published> fails E,
) {
  require has_read(search, leaving, arriving, including_current: false)
  claim every hops: List<Hop> {
    if is_route(hops, search.source, search.current, search.point, leaving, arriving) {
      search.has_considered(hops)
    }
  }
}

// An exhausted search has settled just the systems in reach.
proof fn has_settled_all_in_reach<E>(
  search: Search,
  leaving: readonly fn(Str) -> List<Transformation> fails E,
  arriving: readonly fn(Str) -> List<Published> fails E,
) {
  require search.is_valid(), search.is_exhausted()
  require has_read(search, leaving, arriving, including_current: true)
  claim every end: Text {
    every hops: List<Hop> {
      if is_route(hops, search.source, end, search.point, leaving, arriving) {
        search.has_settled(end)
      }
    }
  } by {
    search.routes_end_settled(hops, end)
  }

  claim every end: Text {
    if search.has_settled(end) {
      can_reach(search.source, end, search.point, leaving, arriving)
    }
  } by {
    search.settled_is_reached(end)

    // The chain that the search chose is one such route.
    prove is_route(search.route_to(end), search.source, end, search.point, leaving, arriving)
  }
}
