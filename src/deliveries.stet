// What waits in a paper's outbox until the paper confirms it. A delivery names puzzles and holds
// none of their text, which is looked up as it's sent.
import time { Date }
import ./names { Name }
import ./puzzles { Number, Part }

// Each paper's deliveries count from 1.
pub type DeliveryId = Int

pub type Delivery =
  | package(Package)
  | withdrawal(issues: List<Date>)  // The packages that were sent for these issues are void.
  | correction(Notice)

// All that one issue carries.
pub data Package { issue: Date, items: List<Item> }
pub data Item { series: Name, puzzle: Number?, solution: Number? }

pub data Notice { series: Name, number: Number, part: Part }

pub type NoticeKey = (Name, Name, Number, Text)

pub fn Notice.key_for(self, paper: Name) -> NoticeKey { (paper, @series, @number, @part.name) }
