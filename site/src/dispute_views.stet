// What participants have said against a closing note, and the form in which they say it.
import calls
import icons { Icon }
import locale
import widgets/dialog
import ../../src/disputes { Case, ShownDispute }
import ./prose { Prose }
import ./ruling_views { RulingForms }

pub view OpenDisputes(case: Case) {
  <section class="card stack disputes">
    <hgroup>
      <h2>"This note is disputed"</h2>
      <p>"A moderator will correct it, or say why it stands."</p>
    </hgroup>
    for dispute in case.disputes {
      <DisputeQuote dispute={dispute}/>
      if dispute.is_mine { <div><WithdrawButton thread_id={case.thread_id}/></div> }
    }
    if case.may_rule { <RulingForms case={case}/> }
  </section>
}

pub view DisputeQuote(dispute: ShownDispute) {
  <div class="dispute">
    <p class="fine">
      <strong>{dispute.author}</strong>
      <span class="muted">" disputed it on {locale.moment_date(dispute.raised_at)}"</span>
    </p>
    <Prose text={dispute.reason}/>
  </div>
}

view WithdrawButton(thread_id: Str) {
  <button
    class="small"
    on.click={
      if await dialog.confirm("Withdraw your dispute?", accept: "Withdraw", is_destructive: true) {
        await Server.disputes.withdraw(thread_id)
      }
    }
  >
    "Withdraw my dispute"
  </button>
}

pub view DisputeForm(case: Case) {
  live decision = calls.deciding_on(case.note)
  var is_writing = false

  if not @is_writing {
    <div>
      <button class="small" on.click={@is_writing = true}>
        <Icon name={icons.flag}/>"Dispute this note"
      </button>
    </div>
  } else {
    <form
      key={case.thread_id}
      on.submit={await Server.disputes.raise(case.thread_id, @decision.seen, form)}
    >
      <div>
        <label>
          "What does it get wrong?" <textarea name="reason" required autofocus></textarea>
        </label>
      </div>
      <footer>
        <button class="primary">"Send dispute"</button>
        <button type="button" class="ghost" on.click={@is_writing = false}>"Cancel"</button>
      </footer>
    </form>
  }
}
