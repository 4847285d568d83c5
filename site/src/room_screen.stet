// The first screen, which shows the seven places.
import icons { Icon }
import widgets/relative_time { RelativeTime }
import ../../share/house_rules { place_count }
import ../../src/account
import ../../src/reading
import ../../src/removals
import ../../src/room { OpenThread }
import ../../src/turns
import ../../src/waiting
import ./layout { Shell }
import ./notices { Notices }
import ./own_topic { OwnTopic }
import ./removal_views { RemovalNotice }
import ./standing_badge { StandingBadge }
import ./strand { Strand, StrandScale }
import ./waiting_list { WaitingList }

view RoomScreen() at "/" in Shell {
  live threads = await Server.room.open_threads()
  live news = await Server.reading.news()
  live waiting_topics = await Server.waiting.list()
  live own = await Server.waiting.own_topic()
  live turn = await Server.turns.own_turn()
  live removal = await Server.removals.own()
  live is_moderator = await Server.account.is_moderator()

  <header>
    <hgroup>
      <h1>"The room"</h1>
      <p>{summary(@threads)}</p>
    </hgroup>
    <a class="button primary" href="/new"><Icon name={icons.plus}/>"Start a thread"</a>
  </header>
  if @own is some(own) and @turn is some(turn) { <OwnTopic own={own} turn={turn}/> }
  if @removal is some(removal) { <RemovalNotice removal={removal}/> }
  <Notices news={@news}/>
  <div>
    if not @threads.is_empty() {
      <div class="legend"><div class="week"><StrandScale/></div></div>
    }
    <ol class="places card">
      for thread in @threads {
        <TakenPlace thread={thread} unread={@news.unread_posts.get(thread.id) else 0}/>
      }
      for place in @threads.size + 1..=place_count {
        <FreePlace place={place} is_next={place == @threads.size + 1}/>
      }
    </ol>
  </div>
  if @threads.size >= place_count {
    <WaitingList topics={@waiting_topics} may_remove={@is_moderator}/>
  }
}

fn summary(threads: [OpenThread]) -> Text {
  free = place_count - threads.size
  if free > 0 { return "{free.with_noun("place is", "places are")} free." }
  match threads.count(thread => thread.standing is :quiet) {
    0 => "All seven places are taken, and no thread may be closed yet."
    quiet => "All seven places are taken. {quiet.with_noun("quiet thread", "quiet threads")} could make room."
  }
}

view TakenPlace(thread: OpenThread, unread: Int) {
  <li class="place taken place-{thread.place}">
    <span class="numeral" aria-hidden="true">"{thread.place}"</span>
    <div>
      <h2><a href="/threads/{thread.id}">{thread.title}</a></h2>
      <div class="row details">
        if unread > 0 { <span class="badge unread">"{unread} new"</span> }
        <span class="muted facts">
          "{thread.reply_count.with_noun("reply", "replies")} · {thread.last_author}, "
          <RelativeTime at={thread.silent_since} is_past={true}/>
        </span>
      </div>
    </div>
    <div class="week"><Strand thread={thread}/></div>
    <div class="marks"><StandingBadge standing={thread.standing}/></div>
  </li>
}

view FreePlace(place: Int, is_next: Bool) {
  <li class="place free place-{place}">
    <span class="numeral" aria-hidden="true">"{place}"</span>
    if is_next {
      <a href="/new">"Start a thread here"</a>
    } else {
      <span class="muted">"A free place"</span>
    }
  </li>
}
