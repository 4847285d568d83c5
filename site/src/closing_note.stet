// A closing note and its signature, as both the history and its own thread show it.
import locale
import ../../src/history { Entry }
import ../../src/quotes { ShownQuote }
import ../../src/threads { Original }
import ./prose { Prose }

pub view ClosingNote(entry: Entry) {
  <Prose class="note" text={entry.note}/>
  <p class="muted fine signature">
    "Closed by {entry.author} on {locale.moment_date(entry.closed_at)}, to make room for "
    <a href="/threads/{entry.successor.id}">{entry.successor.title}</a>
  </p>
  if entry.is_disputed or entry.corrected_by is not none {
    <div class="row">
      if entry.corrected_by is some(name) { <span class="badge">"Corrected by {name}"</span> }
      if entry.is_disputed { <span class="badge warning">"Disputed"</span> }
    </div>
  }
  if entry.quote is some(quote) { <Quotation quote={quote}/> }
}

pub view OriginalNote(original: Original) {
  <article class="card stack original">
    <p class="eyebrow">"Before it was corrected"</p>
    <Prose text={original.note}/>
    <p class="muted fine">"The original note, by {original.author}"</p>
    <Quotation quote={original.quote}/>
  </article>
}

view Quotation(quote: ShownQuote) {
  <figure class="quotation">
    <figcaption class="fine">
      <strong>{quote.author}</strong>
      <span class="muted">" wrote on {locale.moment_date(quote.posted_at)}"</span>
    </figcaption>
    <blockquote>
      <Prose text="{mark(quote.cuts.at_start)}{quote.text}{mark(quote.cuts.at_end)}"/>
    </blockquote>
  </figure>
}

fn mark(is_cut: Bool) -> Str {
  if is_cut { "…" } else { "" }
}
