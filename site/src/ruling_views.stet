// A moderator's forms for answering a dispute, and the record of their answers.
import calls
import locale
import extra/diff_view
import extra/prose_diff
import ../../src/disputes { Case }
import ../../src/rulings { ShownRuling }
import ./dispute_views { DisputeQuote }
import ./prose { Prose }

type Intent = undecided | correct | uphold

pub view RulingForms(case: Case) {
  live decision = calls.deciding_on(case)
  var intent = Intent.undecided

  match @intent {
    :undecided => <div class="row">
      <button class="primary" on.click={@intent = :correct}>"Correct the note"</button>
      <button on.click={@intent = :uphold}>"Let it stand"</button>
    </div>
    :correct => <form
      key={case.thread_id}
      on.submit={await Server.rulings.correct(@decision.seen, form)}
    >
      <div>
        <label>
          "Corrected note" <textarea name="note" value={case.note} required autofocus></textarea>
        </label>
      </div>
      <Buttons label="Save correction" on.cancel={@intent = :undecided}/>
    </form>
    :uphold => <form
      key={case.thread_id}
      on.submit={await Server.rulings.uphold(@decision.seen, form)}
    >
      <div>
        <label>"Why does it stand?" <textarea name="reason" required autofocus></textarea></label>
      </div>
      <Buttons label="Save answer" on.cancel={@intent = :undecided}/>
    </form>
  }
}

view Buttons(label: Str, on.cancel) {
  <footer>
    <button class="primary">{label}</button>
    <button type="button" class="ghost" on.click={on.cancel()}>"Cancel"</button>
  </footer>
}

pub view PastRulings(record: [ShownRuling], is_unfolded: Bool) {
  <details open={is_unfolded}>
    <summary>"{record.size.with_noun("ruling", "rulings")} on this note"</summary>
    <div class="stack">
      for i, ruling in record key i { <PastRuling ruling={ruling}/> }
    </div>
  </details>
}

view PastRuling(ruling: ShownRuling) {
  live day = locale.moment_date(ruling.ruled_at)

  <div class="card stack ruling">
    for dispute in ruling.disputes { <DisputeQuote dispute={dispute}/> }
    <div class="verdict">
      match ruling.verdict {
        :corrected(note) => {
          <p class="fine">
            <strong>{ruling.moderator}</strong><span class="muted">" corrected it on {@day}"</span>
          </p>
          <diff_view.Prose
            before={prose_diff.from_text(ruling.disputed_note)}
            after={prose_diff.from_text(note)}
            whole_text={true}
          />
        }
        :upheld(reason) => {
          <p class="fine">
            <strong>{ruling.moderator}</strong><span class="muted">" let it stand on {@day}"</span>
          </p>
          <Prose text={reason}/>
        }
      }
    </div>
  </div>
}
