// Keeps room in the browser's storage for a family's no. Sizes are in UTF-16 units, which is how
// the browser counts.

// A hundred withdrawals, each with a note of 500 characters and a name of 100. A character can take
// two units, and the rest of the mark takes under 200.
const reserve = 100 * (2 * (500 + 100) + 200)

pub fn taken_by(key: Str) -> Int { Storage.get(:unsent, key)?.utf16_size() else 0 }

pub fn is_too_full_for(growth: Int) -> Bool { lacks_room_for(growth + reserve) }

// A browser doesn't say how much is free, so this finds out by briefly filling it. One that can't
// even empty the filler is refusing every save. That isn't for want of room, and the save that
// follows will warn of it.
pub fn lacks_room_for(growth: Int) -> Bool {
  is_filled = set_filler("ā".repeat(max(0, growth)))
  set_filler("") and not is_filled
}

// A crash at just the wrong moment could have left the filler in the room that it was measuring.
task empty_filler { _ = set_filler("") }

pub fn set_filler(text: Str) -> Bool { Storage.set(:local, "filler", text) }
