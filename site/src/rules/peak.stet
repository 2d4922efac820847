// How large a set has been, since the screens that are left can't tell.
import ./screen { Screen }

// A set's size just before it lost a screen. Any screen that's still in the set may yet turn out to
// be a slip, so it has their ids. Those in `counted` added to that size. Those in `keepers` have
// kept the set going since then, so if they were all slips, it had really run out.
pub data Peak { size: Size, counted: List<Int>, keepers: List<Int> = [] } where counted.size <= size

// A torn screen counts as one of a set, unless another with the same ink has taken its place.
pub fn size_of(members: [Screen]) -> Size {
  members.count(screen => screen.is_sound() or not members.any(other => other.replaces(screen)))
}

fn peak_of(members: [Screen]) -> Peak {
  size = size_of(members)
  counted = members.filter(screen => {
    size == members.size or size_of(members.filter(other => other.id != screen.id)) < size
  })

  Peak { size, counted: counted.map(screen => screen.id) }
}

// A set's peaks once it has lost some of its members. No id is `gone` if one has only torn.
pub fn peaks_after_loss(peaks: [Peak], members: [Screen], gone: [Int]) -> List<Peak> {
  left = members.map(screen => screen.id).filter(id => not gone.has(id))
  highest((peaks + [peak_of(members)]).map(peak => peak.after_loss(gone, left)))
}

// A set's peaks as they would be if this screen had never joined it.
pub fn peaks_after_slip(peaks: [Peak], id: Int) -> List<Peak> {
  highest(peaks.filter(peak => peak.keepers != [id]).map(peak => peak.after_slip(id)))
}

// A keeper that's lost was no slip, so the set has lasted until now, and rests on what's left.
fn Peak.after_loss(self, gone: [Int], left: [Int]) -> Peak {
  has_lasted = @keepers.is_empty() or @keepers.any(id => gone.has(id))
  Peak {
    size: @size,
    counted: @counted.filter(id => not gone.has(id)),
    keepers: if has_lasted { left } else { @keepers },
  }
}

fn Peak.after_slip(self, id: Int) -> Peak {
  Peak {
    size: if @counted.has(id) { @size - 1 } else { @size },
    counted: @counted.filter(other => other != id),
    keepers: @keepers.filter(other => other != id),
  }
}

// Of the peaks that depend on the same screens, only the highest can ever matter.
fn highest(peaks: [Peak]) -> List<Peak> {
  var kept = List<Peak>()
  for peak in peaks {
    if kept.any(other => other.hides(peak)) { continue }
    kept.retain(other => not peak.hides(other))
    kept.push(peak)
  }

  kept
}

fn Peak.hides(self, other: Peak) -> Bool {
  @size >= other.size and @counted == other.counted and @keepers == other.keepers
}
