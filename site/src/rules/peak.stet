// How large a set has been, since the screens that are left can't tell. rack/sizes.stet says how
// that goes into its full size.
import ./lineup { largest_lineup_size, lineup_size }
import ./screen { Screen }

// A set's size just before it lost a screen. Any screen that's still in the set may yet turn out to
// be a slip, so it has their ids. Each of `counted` added one to that size, and `torn_inks` has the
// others. `keepers` have kept the set going since then, so if they were all slips, it had run out.
pub data Peak {
  size: Size,
  counted: List<Int>,
  torn_inks: List<TornInk> = [],
  keepers: List<Int> = [],
} where counted.size + torn_inks.sum(ink => ink.size()) <= size

// The screens that had one ink, of which at least one was torn. An id becomes none when its screen
// is lost, since that one counts for good.
pub data TornInk { sound: List<Int?>, torn: List<Int?> }

fn TornInk.size(self) -> Size { max(@sound.size, min(1, @torn.size)) }

fn TornInk.after_loss(self, gone: [Int]) -> TornInk {
  TornInk { sound: blanked(@sound, gone), torn: blanked(@torn, gone) }
}

fn blanked(ids: [Int?], gone: [Int]) -> List<Int?> {
  ids.map(id => if id is some(known) and gone.has(known) { none } else { id })
}

fn TornInk.after_slip(self, id: Int) -> TornInk {
  TornInk { sound: @sound.filter(other => other != id), torn: @torn.filter(other => other != id) }
}

fn TornInk.may_have_slip(self) -> Bool { (@sound + @torn).any(id => id is not none) }

pub fn highest_peak_size(peaks: [Peak]) -> Size {
  claim every peak in peaks { peak.size <= result }
  claim result == 0 or any peak in peaks { peak.size == result }

  peaks.map(peak => peak.size).max() else 0
}

fn peak_of(members: [Screen]) -> Peak {
  inks = Set.of(members.filter(screen => not screen.is_sound()).filter_map(screen => screen.ink))
  var counted = List<Int>(), torn_inks = Map<Text, TornInk>()
  for screen in members {
    if screen.ink is some(ink) and inks.has(ink) {
      edit group = torn_inks.get_or_insert(ink, TornInk { sound: [], torn: [] })
      if screen.is_sound() { group.sound.push(screen.id) } else { group.torn.push(screen.id) }
    } else {
      counted.push(screen.id)
    }
  }

  Peak { size: lineup_size(members), counted, torn_inks: torn_inks.values() }
}

// A size that the printer gives wasn't counted from the screens, so a slip takes nothing off it.
pub fn entered_peak(size: Size, members: [Screen]) -> Peak {
  Peak { size, counted: [], keepers: members.map(screen => screen.id) }
}

// Whether a screen is the keeper of a size that no slip can count against, as an entered one is.
pub spec fn is_keeper(id: Int, size: Int, peaks: [Peak]) -> Bool {
  claim if result { highest_peak_size(peaks) >= size }

  any peak in peaks {
    peak.counted.is_empty()
      and peak.torn_inks.is_empty()
      and peak.size >= size
      and peak.keepers.has(id)
  }
}

// A keeper that stays is still one. One that's lost passes that on to all that are left.
pub spec fn keepers_outlast_loss(before: [Peak], after: [Peak], gone: [Int], left: [Int]) -> Bool {
  every id: Int, size: Int {
    if is_keeper(id, size, before) {
      every other in left {
        if other == id or gone.has(id) { is_keeper(other, size, after) }
      }
    }
  }
}

// A set's peaks once it has lost some of its members. No id is `gone` if one has only torn. `left`
// has the ids that it will then have, including any that join it in the same change. Each lineup
// gets a peak, since a slip can make another one the largest.
pub fn peaks_after_loss(
  peaks: [Peak],
  lineups: [List<Screen>],
  gone: [Int],
  left: [Int],
) -> List<Peak> {
  claim highest_peak_size(result) == max(highest_peak_size(peaks), largest_lineup_size(lineups))
  claim keepers_outlast_loss(peaks, result, gone, left)

  var all = peaks.map(peak => peak.after_loss(gone, left))
  for lineup in lineups { all.push(peak_of(lineup).after_loss(gone, left)) }
  without_hidden(all)
}

// A set's peaks as they would be if this screen had never joined it.
pub fn peaks_after_slip(peaks: [Peak], id: Int) -> List<Peak> {
  claim highest_peak_size(result) <= highest_peak_size(peaks)

  claim every other: Int, size: Int {
    if other != id and is_keeper(other, size, peaks) { is_keeper(other, size, result) }
  }

  // A slip takes no other screen's gap with it, unless the set had really run out.
  claim every peak in peaks {
    may_have_counted = peak.counted.has(id) or not peak.torn_inks.is_empty()
    peak.keepers == [id]
      or highest_peak_size(result) >= peak.size - (if may_have_counted { 1 } else { 0 })
  }

  without_hidden(peaks.filter(peak => peak.keepers != [id]).map(peak => peak.after_slip(id)))
}

// A keeper that's lost was no slip, so the set has lasted until now, and rests on what's left.
fn Peak.after_loss(self, gone: [Int], left: [Int]) -> Peak {
  has_lasted = @keepers.is_empty() or @keepers.any(id => gone.has(id))
  Peak {
    size: @size,
    counted: @counted.filter(id => not gone.has(id)),
    torn_inks: @torn_inks.map(ink => ink.after_loss(gone)).filter(ink => ink.may_have_slip()),
    keepers: if has_lasted { left } else { @keepers },
  }
}

fn Peak.after_slip(self, id: Int) -> Peak {
  added_one = @counted.has(id) or @torn_inks.any(ink => ink.after_slip(id).size() < ink.size())
  Peak {
    size: if added_one { @size - 1 } else { @size },
    counted: @counted.filter(other => other != id),
    torn_inks: @torn_inks.map(ink => ink.after_slip(id)),
    keepers: @keepers.filter(other => other != id),
  }
}

// Of the peaks that depend on the same screens, only the highest can ever matter.
fn without_hidden(peaks: [Peak]) -> List<Peak> {
  claim highest_peak_size(result) == highest_peak_size(peaks)
  claim every peak in peaks {
    any other in result { other.hides(peak) }
  }

  var kept = List<Peak>()
  for peak in peaks {
    if kept.any(other => other.hides(peak)) { continue }
    kept.retain(other => not peak.hides(other))
    kept.push(peak)
  }

  kept
}

fn Peak.hides(self, other: Peak) -> Bool {
  @size >= other.size
    and @counted == other.counted
    and @torn_inks == other.torn_inks
    and @keepers == other.keepers
}
