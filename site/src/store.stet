// The archive, as it's saved in this browser. Each change is made to the newest saved copy, so a
// withdrawal in another tab is never missed.
import storage
import ./rules/samples { sample_archive }

// The area :unsent outlasts a crash of the browser, which could otherwise lose a withdrawal.
live saved = storage.slot("archive", sample_archive(), area: :unsent, shows_notice: false)

pub live archive = @saved.value
