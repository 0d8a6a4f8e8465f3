// Works out whether a save will fit in the browser's storage, and keeps room there for a family's
// no. Sizes are in UTF-16 units, which is how the browser counts.

// A hundred withdrawals, each with a note of 500 characters and a name of 100. A character can take
// two units, and the rest of the mark takes under 200.
const reserve = 100 * (2 * (500 + 100) + 200)

// More than the key of a copy of unreadable text takes.
const key_size = 100

pub fn taken_by(key: Str) -> Int { Storage.get(:unsent, key)?.utf16_size() else 0 }

// The sizes of a save's text and of the one that it would replace, and whether that can't be read.
pub data Save { size: Int, replaced: Int, is_over_unreadable: Bool }

// Whether the reserve is still free afterwards. A save frees the text that it replaces, unless that
// can't be read and so is kept as a copy.
pub fn Save.leaves_reserve(self) -> Bool {
  has_room_for(reserve + if @is_over_unreadable { @size } else { @size - @replaced })
}

// Text that can't be read is copied before it's replaced, and for a moment it's there twice.
pub fn Save.fits(self) -> Bool {
  has_room_for(
    if @is_over_unreadable { max(@size, @replaced) + key_size } else { @size - @replaced }
  )
}

// Whether it would fit once all that can't be read was discarded. `copies` is what those take.
pub fn Save.fits_after_discarding(self, copies: Int) -> Bool {
  has_room_for(@size - @replaced - copies)
}

// A browser doesn't say how much is free, so this finds out by briefly filling it. One that can't
// even empty the filler is refusing every save. That isn't for want of room, and the save that
// follows will warn of it.
fn has_room_for(growth: Int) -> Bool {
  is_filled = set_filler("ā".repeat(max(0, growth)))
  is_emptied = set_filler("")
  is_filled or not is_emptied
}

// A crash at just the wrong moment could have left the filler in the room that it was measuring.
task empty_filler { _ = set_filler("") }

pub fn set_filler(text: Str) -> Bool { Storage.set(:local, "filler", text) }
