// The states that a way has been through so far. It's a stack that can be searched by position.
import ./states { State }

// States whose positions share a slot are chained. `earlier` and `latest` count from 1, and 0 ends
// a chain.
data Visit { state: State, earlier: u32 }

pub type Trail { visits: List<Visit>, latest: List<u32> }

// It's quickest for ways of up to about this many figures.
pub fn Trail.new(figures: Size) -> Trail {
  Trail { visits: [], latest: List.filled(figures + 256, u32(0)) }
}

pub inline fn Trail.push(edit self, state: State) {
  slot = @slot_of(state)
  @visits.push(Visit { state, earlier: @latest[slot] })
  @latest[slot] = u32(@visits.size)
}

pub inline fn Trail.pop(edit self) -> State {
  visit = @visits.pop() else panic("the trail is empty")
  @latest[@slot_of(visit.state)] = visit.earlier
  visit.state
}

// Returns the latest state in which the dancers stood as they do in this one.
pub inline fn Trail.last_visit(self, state: State) -> State? {
  var number = @latest[@slot_of(state)]
  while number > 0 {
    visit = @visits[number - 1]
    if visit.state.position_key() == state.position_key() { return visit.state }
    number = visit.earlier
  }

  none
}

inline fn Trail.slot_of(self, state: State) -> Size {
  states.slot_for(state.position_key(), @latest.size)
}
