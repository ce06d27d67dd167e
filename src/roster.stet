// The connections that each paper is signed in on. They're limited, so that one paper can't take
// all of the server's. The oldest makes way for a new one, so dead ones never lock a paper out.
must only panic explicitly

import tasks
import ./names { Name }

const max_per_paper = 16
const place_lost = tasks.Notify.new()

// A newer connection of the same paper has taken this one's place.
pub data Displaced {}

pub shared port Roster = Places { add, remove, has }

// The ids of each paper's places, oldest first.
pub type Places { by_paper: Map<Name, List<Int>> = Map(), last_id: Int = 0 }
  claim every _, ids in @by_paper { ids.size <= 16 }

pub fn Places.new() -> Places { Places {} }

spec fn Places.ids(self, paper: Name) -> [Int] { @by_paper.get(paper) else [] }

fn Places.add(edit self, paper: Name) -> Int {
  // The newcomer always gets a place, and it costs no other paper one, nor this paper's 15 newest.
  claim @ids(paper) == (old self).ids(paper).last_items(15) + [result]
  claim every other: Name { other == paper or @ids(other) == (old self).ids(other) }

  @last_id += 1
  edit ids = @by_paper.get_or_insert(paper, [])
  if ids.size >= max_per_paper { place_lost.derive(ids.remove(0)).wake_all() }
  ids.push(@last_id)
  @last_id
}

fn Places.remove(edit self, paper: Name, id: Int) {
  edit ids = @by_paper.get(paper) else return
  ids.retain(other => other != id)
}

fn Places.has(self, paper: Name, id: Int) -> Bool {
  @by_paper.get(paper) is some(ids) and ids.has(id)
}

// One connection's place. It's given up however that connection ends.
unique type Place { paper: Name, id: Int } cleanup Roster.remove(paper, id)

// Runs a session in one of the paper's places. Losing the place cancels whatever the session is
// waiting for, even a peer that has stopped reading.
pub fn hold_place<E>(paper: Name, session: fn() fails E) {
  // If the paper closed a connection just before it opened this one, that session ends meanwhile.
  _ = tasks.sleep(100us)

  id = Roster.add(paper)
  tasks.cancel_when(
    () => {
      place = Place { paper, id }  // Here it's dropped with no wait for the other task to end.
      session() catch e {
        if not Roster.has(place.paper, place.id) { fail Displaced {} }
        fail e
      }
    },
    () => {
      _ = place_lost.derive(id).wait_until(forever, () => not Roster.has(paper, id))
    },
  )
}
