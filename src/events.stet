// A sunrise or a sunset, as it's reported to passengers.

import ./globe { Place }
import ./piece { Piece }
import ./windows { Window, window_at }

pub type SunEventKind = sunrise | sunset

pub data SunEvent {
  kind: SunEventKind,
  time: Moment,
  place: Place,
  window: Window?,  // This is none between waypoints that are under 100 meters apart.
}

internal fn event_at(piece: Piece, time: Moment, kind: SunEventKind) -> SunEvent {
  SunEvent { kind, time, place: piece.up_at(time).place(), window: window_at(piece, time) }
}

// Sunrises and sunsets take turns, and each is later than the one before.
pub spec fn alternates(events: [SunEvent]) -> Bool {
  every i in 1..events.size {
    events[i].kind != events[i - 1].kind and events[i].time > events[i - 1].time
  }
}

// Returns the sunrises and sunsets from the given time on.
pub fn upcoming(events: [SunEvent], now: Moment) -> List<SunEvent> {
  proved require alternates(events)

  claim alternates(result)
  claim identical(result, events.filter(event => event.time >= now))

  first = events.find_where(event => event.time >= now) else events.size

  // The events are in order of time, so the filter drops those before `first` and keeps the rest.
  proof {
    filter_none(events[..first], event => event.time >= now)
    filter_all(events[first..], event => event.time >= now)
    filter_join(events[..first], events[first..], event => event.time >= now)
  }

  copy events[first..]
}
