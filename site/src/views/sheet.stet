// A handout as it looks on paper, and the same as plain text.
import locale
import unicode
import ../rules/handout { Handout, Heading, Quote }
import ../rules/lines { with_newlines }
import ../rules/marks { Use }

pub view Sheet(heading: Heading, footer: Str, children: view()) {
  <article class="sheet">
    <header>
      <h2>{heading.title}</h2>
      <p>{byline(heading)}</p>
    </header>
    children()
    <footer>{footer}</footer>
  </article>
}

// `struck` has the positions in the transcript of any words that may no longer be used.
pub view Quotation(quote: Quote, struck: Set<Int> = Set()) {
  <div class="quotation">
    <blockquote lang="mi" translate="no">
      if quote.label is some(label) {
        if struck.has(label.position) { <del>{quote.lead_in()}</del> } else { "{quote.lead_in()}" }
      }
      for i, word in quote.words key i {
        shown = with_newlines(word)
        if struck.has(quote.extract.span.start + i) { <del>{shown}</del> } else { "{shown}" }
      }
    </blockquote>
    <p class="source">{source_of(quote)}</p>
    for text in quote.acknowledgments { <p class="acknowledgment">{text}</p> }
    if not quote.glossary.is_empty() {
      <dl>
        for i, gloss in quote.glossary key i {
          <dt lang="mi" translate="no">{with_newlines(gloss.phrase)}</dt>
          <dd>{gloss.meaning}</dd>
        }
      </dl>
    }
  </div>
}

fn byline(heading: Heading) -> Text {
  [heading.audience, heading.teacher].filter(part => not part.is_empty()).join(" · ")
}

fn source_of(quote: Quote) -> Text {
  "From “{quote.title}”, with {quote.speaker}{if quote.is_sample { " (an invented sample)" } else { "" }}"
}

pub fn terms_of(use: Use) -> Text {
  "These words are shared for {use.phrase} only. Please ask before using them in any other way."
}

// The number lets a stray copy be traced back to its record.
pub fn footer_of(handout: Handout) -> Text {
  "Handout {handout.number}, issued {locale.date(handout.issued)}. {terms_of(handout.use)}"
}

pub fn plain_text(handout: Handout) -> Text {
  var paragraphs: List<Text> = [handout.heading.title]
  for quote in handout.quotes {
    paragraphs.push(quote.lead_in() + unicode.trim(quote.words.join("")))
    paragraphs.push(([source_of(quote)] + quote.acknowledgments).join("\n"))
    glosses = quote.glossary.map(gloss => "{unicode.trim(gloss.phrase)} — {gloss.meaning}")
    if not glosses.is_empty() { paragraphs.push(glosses.join("\n")) }
  }

  paragraphs.push(footer_of(handout))
  with_newlines(paragraphs.join("\n\n"))
}
