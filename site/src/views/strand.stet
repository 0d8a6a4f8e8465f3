// A transcript drawn as one strand, from its first word to its last, colored by consent for a use.
import ../rules/coverage { percent_agreed, runs_in }
import ../rules/marks { Use }
import ../rules/transcript { Transcript }

pub view Strand(transcript: Transcript, use: Use) {
  live runs = runs_in(transcript, transcript.all(), use)

  <span class="coverage">
    <span class="use">{use.label}</span>
    <span class="strand" aria-hidden="true">
      for run in @runs key run.span.start {
        <span data-consent={run.consent.name} style.flex-grow={run.span.size()}></span>
      }
    </span>
    <span class="share">"{percent_agreed(@runs)}%"<span class="sr-only">" agreed"</span></span>
  </span>
}
