// How large a set has been, since the screens that are left can't tell.
import ./screen { Screen }

// A set's size just before it lost a screen. `counted` has the ids of the screens that added to
// that size and are still in the set, since any of them may yet turn out to be a slip.
pub data Peak { size: Size, counted: List<Int> } where counted.size <= size

// A torn screen counts as one of a set, unless another with the same ink has taken its place.
pub fn size_of(members: [Screen]) -> Size {
  members.count(screen => screen.is_sound() or not members.any(other => other.replaces(screen)))
}

pub fn peak_of(members: [Screen]) -> Peak {
  size = size_of(members)
  counted = members.filter(screen => {
    size == members.size or size_of(members.filter(other => other.id != screen.id)) < size
  })

  Peak { size, counted: counted.map(screen => screen.id) }
}

// A set's peaks once a screen has left it. Of those that count the same screens, only the highest
// can ever matter.
pub fn peaks_without(peaks: [Peak], id: Int, is_slip: Bool) -> List<Peak> {
  var highest = Map<List<Int>, Peak>()
  for peak in peaks {
    size = if is_slip and peak.counted.has(id) { peak.size - 1 } else { peak.size }
    counted = peak.counted.filter(other => other != id)
    if size > (highest.get(counted)?.size else 0) { highest[counted] = Peak { size, counted } }
  }

  highest.values()
}
