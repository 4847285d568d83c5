// The top of a thread's screen, which says where the thread stands.
import icons { Icon }
import locale
import ../../src/protection
import ../../src/threads { Conversation }
import ./standing_badge { StandingBadge }

pub view ThreadHeader(thread: Conversation) {
  live is_protected = thread.standing is :protected

  <div class="stack heading">
    <p class="eyebrow">
      if thread.standing is :closed { "From the history" } else { "Place {thread.place}" }
    </p>
    <h1>{thread.title}</h1>
    if thread.replaced is some(replaced) {
      <p class="muted fine">
        "Took the place of " <a href="/threads/{replaced.id}">{replaced.title}</a>
      </p>
    }
    <div class="row">
      <StandingBadge standing={thread.standing}/>
      <span class="muted outlook">{outlook(thread)}</span>
      if thread.may_protect {
        <button
          class="small end"
          on.click={await Server.protection.set_protected(thread.id, not @is_protected)}
        >
          <Icon name={icons.shield}/>
          if @is_protected { "Stop protecting" } else { "Protect" }
        </button>
      }
    </div>
  </div>
}

fn outlook(thread: Conversation) -> Text {
  match thread.standing {
    :active => "It stays open until at least {locale.date_time(thread.quiet_at)}."
    :quiet => "It may be closed to make room, unless someone replies."
    :protected => "It stays open however quiet it gets."
    :closed => "It takes no more replies."
  }
}
