// The connections that each paper is signed in on, and those that are closing after a refusal. Each
// group is limited, so that none can take all of the server's. The oldest makes way for a new one,
// so dead ones never lock a paper out.
must only panic explicitly

import tasks
import ./names { Name }

const max_per_group = 16
const place_lost = tasks.Notify.new()

pub type Group = paper(Name) | refused

// A newer connection has taken this one's place.
pub data Displaced {}

pub shared port Roster = Places { add, remove, has }

// The ids of each group's places, oldest first.
pub type Places { by_group: Map<Group, List<Int>> = Map(), last_id: Int = 0 }
  claim every _, ids in @by_group { ids.size <= 16 }

pub fn Places.new() -> Places { Places {} }

spec fn Places.ids(self, group: Group) -> [Int] { @by_group.get(group) else [] }

fn Places.add(edit self, group: Group) -> Int {
  // The newcomer always gets a place, and it costs no other group one, nor this group's 15 newest.
  claim @ids(group) == (old self).ids(group).last_items(15) + [result]
  claim every other: Group { other == group or @ids(other) == (old self).ids(other) }

  @last_id += 1
  edit ids = @by_group.get_or_insert(group, [])
  if ids.size >= max_per_group { place_lost.derive(ids.remove(0)).wake_all() }
  ids.push(@last_id)
  @last_id
}

fn Places.remove(edit self, group: Group, id: Int) {
  edit ids = @by_group.get(group) else return
  ids.retain(other => other != id)
}

fn Places.has(self, group: Group, id: Int) -> Bool {
  @by_group.get(group) is some(ids) and ids.has(id)
}

// One connection's place. It's given up however that connection ends.
pub unique type Place { group: Group, id: Int } cleanup Roster.remove(group, id)

// This alone decides that a connection was displaced.
pub fn Place.check_is_held(self) {
  if not Roster.has(@group, @id) { fail Displaced {} }
}

// Runs a session in one of the group's places. Losing the place cancels whatever the session is
// waiting for, even a peer that has stopped reading, and whatever failure that causes becomes
// `Displaced`.
pub fn hold_place<E>(group: Group, session: fn(Place) fails E) {
  // If a paper closed a connection just before it opened this one, that session ends meanwhile.
  _ = tasks.sleep(100us)

  id = Roster.add(group)
  tasks.cancel_when(
    () => {
      place = Place { group, id }  // Here it's dropped with no wait for the other task to end.
      session(place) catch e {
        place.check_is_held()
        fail e
      }
    },
    () => {
      _ = place_lost.derive(id).wait_until(forever, () => not Roster.has(group, id))
    },
  )
}
