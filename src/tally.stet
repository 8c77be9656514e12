// How many replies a note has, for the member who's shown it.
//
// That's worked out for each request, so being answered never changes a note's row. The indexes go
// by audience, so a hidden reply is never looked at, and a long discussion costs no more than a
// short one.
import ./access { Viewer }
import ./note { everyone }
import ./state { State }

// `latest` is when the last of them was posted.
pub data Tally { count: Int, latest: Moment? }

pub fn Tally.of(state: State, viewer: Viewer, id: Text) -> Tally {
  var count = 0, times = List<Moment>()
  for audience in state.groups_of(viewer.id) + [everyone] {
    count += state.notes.count_by(it => it.answering, (audience, id))
    if latest_for(state, audience, id) is some(time) { times.push(time) }
  }

  Tally { count, latest: times.max() }
}

pub fn of_each(state: State, viewer: Viewer, ids: [Text]) -> List<Tally> {
  ids.map(id => Tally.of(state, viewer, id))
}

fn latest_for(state: State, audience: Text, id: Text) -> Moment? {
  walk = state.notes.all_by(it => it.answering_at).under((audience, id))
  walk.reversed().limit(1).map(row => row.walk_key().2).first()
}
