// How much of a transcript is agreed for a use, and where.
import ./marks { Consent, Use, consent_for, only_wishes_count }
import ./span { Span }
import ./transcript { Transcript }

// Neighboring words that stand the same way.
pub data Run { span: Span, consent: Consent }

pub fn runs_in(transcript: Transcript, span: Span, use: Use) -> List<Run> {
  claim tiles(result, span.start, span.end)
  claim every run in result {
    every word in run.span.start..run.span.end { run.consent == transcript.consent(word, use) }
  }

  wishes = transcript.wishes_on(span)
  var runs = List<Run>()
  for word in span.start..span.end {
    invariant tiles(runs, span.start, word)
    invariant every run in runs {
      every earlier in run.span.start..run.span.end {
        run.consent == transcript.consent(earlier, use)
      }
    }

    consent = consent_for(wishes, word, use)
    proof only_wishes_count(transcript.marks, wishes, word, use)
    if edit runs.last() is some(run) and run.consent == consent {
      run.span.end = word + 1
    } else {
      runs.push(Run { span: Span.of_word(word), consent })
    }
  }

  runs
}

// The runs go from `start` to `end`, and each begins where the last one ended.
spec fn tiles(runs: [Run], start: Int, end: Int) -> Bool {
  if runs.is_empty() { return start == end }
  runs[0].span.start == start
    and runs[runs.size - 1].span.end == end
    and every at in 1..runs.size { runs[at - 1].span.end == runs[at].span.start }
}

// This rounds down, so that 100% always means every word.
pub fn percent_agreed(runs: [Run]) -> Int {
  claim if result >= 100 {
    every run in runs { run.consent == :agreed }
  }

  agreed = runs.filter(run => run.consent == :agreed).sum(run => run.span.size())
  agreed * 100 / max(1, runs.sum(run => run.span.size()))
}

expect percent_agreed([
  Run { span: Span { start: 0, end: 999 }, consent: :agreed },
  Run { span: Span.of_word(999), consent: :silent },
]) == 99
