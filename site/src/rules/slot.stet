// A place in the rack, such as B07, which is the seventh slot of bay B.

pub type Bay = u8 where 'A' <= it <= 'Z'
pub type SlotNumber = Int where 1 <= it <= 99

pub data Slot { bay: Bay, number: SlotNumber }

// How far along the rack the slot is, for someone who walks it a bay at a time.
pub fn Slot.position(self) -> Int { Int(@bay - 'A') * 100 + @number }

pub fn Slot.bay_name(self) -> Text { "{Char(@bay)}" }

pub Slot is Shown, FromText {
  misfit = "must be a bay letter and a number, such as B07"

  fn text(self) -> Text { "{@bay_name()}{@number.zero_pad(2)}" }

  // People also write B07 as "b7" or "B-7".
  fn read(text: Str) -> Slot? {
    typed = text.trim().upper_ascii()
    bay = try Bay.of(try typed.bytes.first())
    rest = typed.bytes[1..].trim()
    digits = rest.strip_prefix("-") else rest
    Slot { bay, number: try SlotNumber.of(try digits.parse_digits(10)) }
  }
}
