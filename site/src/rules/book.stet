// Everything that Undo covers. It's one value, so no undo can take back only part of a reclaim.
import json { Json }
import time { Date }
import ./rack { Rack, keeps_promises }
import ./screen { Screen, is_in_rack_order }
import ./sets { spoiled_sets }

// Older pull sheets are dropped, so that the browser's storage never fills up with them.
const sheets_kept = 10

// `screens` are as they were before washing, and `broken` names the sets that were complete.
pub data PullSheet { key number: Int, day: Date, screens: List<Screen>, broken: List<Text> }

// `sheets` has the newest first. `last_change` completes a sentence such as "Undo the reclaim".
// `rack_before_reclaim` is kept only while a reclaim is the last change.
pub data Book {
  rack: Rack,
  sheets: List<PullSheet> = [],
  last_change: Text = "",
  rack_before_reclaim: Rack? = none,
}

pub Book is Json

pub fn Book.with_rack(self, rack: Rack, change: Str) -> Book {
  Book { ..self, rack, last_change: change, rack_before_reclaim: none }
}

pub fn Book.reclaimed(self, day: Date) -> Book {
  claim result.sheets.size > 0
  claim is_permutation(result.sheets[0].screens, @rack.screens.filter(screen => screen.is_marked))
  claim is_in_rack_order(result.sheets[0].screens)
  claim keeps_promises(@rack, result.rack)
  claim result.before_reclaim() is some(undone) and identical(undone.rack, @rack)

  var rack = @rack
  number = (@sheets.first()?.number else 0) + 1
  broken = spoiled_sets(rack).map(set => set.design)
  sheet = PullSheet { number, day, screens: rack.reclaim(), broken }
  earlier = @sheets[..min(@sheets.size, sheets_kept - 1)]
  Book { rack, sheets: [sheet] + earlier, last_change: "the reclaim", rack_before_reclaim: @rack }
}

pub fn Book.before_reclaim(self) -> Book? {
  Book { rack: try @rack_before_reclaim, sheets: @sheets[min(1, @sheets.size)..] }
}
