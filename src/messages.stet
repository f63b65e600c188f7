// What a calculator is asked, and what it answers.
import json { Json }
import ./spans { Span }
import ./state { State }
import ./times { Time }

// What a calculator is asked for: the path over this span, from this state.
pub data Request { span: Span, start: State }

// A state between a slice's start and its end. `at` counts from the start of the flight.
pub data Waypoint { at: Time, state: State }

// An accurate result, which keeps the request that it was computed from.
pub data Answer { request: Request, end: State, waypoints: List<Waypoint> = [] }
  where are_inside(waypoints, request.span),
    "the waypoints have to be in order, between the span's ends"

fn are_inside(waypoints: [Waypoint], span: Span) -> Bool {
  waypoints.all(point => span.from < point.at < span.to)
    and every index in 1..waypoints.size { waypoints[index - 1].at < waypoints[index].at }
}

pub Request is Json
pub Waypoint is Json
pub Answer is Json
