// How much memory the papers' feeds need, and the room that QUEUE leaves for them.
//
// The store refuses every change that adds data once memory is nearly full, and a package is such a
// change. So QUEUE is refused well before that.
import error
import server/config
import ./deliveries { Delivery }
import ./papers { max_subscriptions }
import ./puzzles { max_content_size }

const per_follower = 32 << 10  // That was measured, with its first packages.

// Roughly the most that it takes to send one text. JSON may double its size, and the line is copied
// as it's built.
const per_text = 5 * max_content_size

pub fn to_send(delivery: Delivery) -> Int {
  match delivery {
    :package(package) => for_package(package.items.size)
    :withdrawal(_) => 0
    :correction(_) => per_text
  }
}

// Each item may have a puzzle and a solution.
fn for_package(item_count: Size) -> Int { 2 * item_count * per_text }

// Whether there's still enough for every paper to connect, and for two of the largest packages to
// be sent at once.
pub fn has_room_for_feeds(paper_count: Size) -> Bool {
  config.has_memory_for_growth(paper_count * per_follower + 2 * for_package(max_subscriptions))
}

// The store fails with status 507, "Insufficient Storage", when memory runs short. QUEUE fails in
// the same way, so `endings.refuse` treats both alike: it logs the reason, and sends `ERR down`.
pub fn no_room_error() -> error.Error {
  error.new(507, "the rest of memory is kept for the papers' feeds")
}
