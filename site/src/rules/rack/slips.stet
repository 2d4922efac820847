// A slip is a design that was put on a screen by mistake. Taking it off again is no loss to its
// set.
part of rack

// Whether an edit takes a screen's design off only to correct a slip, so that its set is to be
// judged as if the screen had never joined it. A tear is a loss, unless it came before the design.
fn Rack.is_slip(self, change: Edit) -> Bool {
  change.leaves()
    and change.was.ink is none
    and ((change.was.is_sound() and change.now.is_sound()) or @torn_when_blank.has(change.was.id))
}

spec fn corrects_slip(rack: Rack, was: Screen, now: Screen) -> Bool {
  is_torn = was.condition == :torn or now.condition == :torn
  now.design != was.design and was.ink is none and (not is_torn or rack.torn_when_blank.has(was.id))
}

spec fn has_slip(rack: Rack, next: [Screen], design: Str) -> Bool {
  any i, was in rack.screens { was.design == design and corrects_slip(rack, was, next[i]) }
}

fn Rack.was_torn_first(self, change: Edit) -> Bool {
  not change.now.is_sound()
    and change.now.design is not none
    and (change.was.design is none or @torn_when_blank.has(change.was.id))
}

fn Rack.forget_slips(edit self, slips: [Screen]) {
  claim identical(self, Rack { ..old self, peaks: @peaks })
  claim every design: Text {
    if slips.any(screen => screen.design == design) {
      @remembered_size(design) <= (old self).remembered_size(design)
    } else {
      @remembered_size(design) == (old self).remembered_size(design)
    }
  }

  claim every design: Text, id: Int, size: Int {
    is_slip = slips.any(screen => screen.id == id and screen.design == design)
    if is_keeper(id, size, (old self).peaks_of(design)) and not is_slip {
      is_keeper(id, size, @peaks_of(design))
    }
  }

  for slip in slips {
    design = slip.design else continue
    if edit @peaks.get(design) is some(peaks) { peaks = peaks_after_slip(peaks, slip.id) }
  }
}
