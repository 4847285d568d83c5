// What has been said in a thread.
import avatar { Avatar }
import editing { Draft }
import widgets/relative_time { RelativeTime }
import ../../src/threads { Conversation, ShownPost }
import ./prose { Prose }

// Which button goes with a post.
pub type Offer = edits | quotes

// For someone who is coming back to a thread, a line marks where they left off.
pub view Posts(
  thread: Conversation,
  posts_read: Int = 0,
  offers: Offer = :edits,
  on.quote: ShownPost,
) {
  <ol class="posts">
    for post in thread.posts {
      if posts_read > 0 and post.number == posts_read + 1 {
        <li id="unread" class="eyebrow">"Since your last visit"</li>
      }
      <PostRow thread_id={thread.id} post={post} offers={offers} on.quote={on.quote(post)}/>
    }
  </ol>
}

view PostRow(thread_id: Str, post: ShownPost, offers: Offer, on.quote) {
  var is_editing = false

  <li class="post" tabindex="-1">
    <Avatar name={post.author}/>
    <div>
      <div class="byline">
        <strong>{post.author}</strong>
        <RelativeTime class="muted" at={post.posted_at} is_past={true}/>
        if post.is_edited { <span class="muted">"(edited)"</span> }
        if offers is :quotes {
          <button
            type="button"
            class="link"
            aria-label="Quote post {post.number}"
            on.click={on.quote()}
          >
            "Quote"
          </button>
        } else if post.may_edit and not @is_editing {
          <button
            type="button"
            class="link"
            aria-label="Edit post {post.number}"
            on.click={@is_editing = true}
          >
            "Edit"
          </button>
        }
      </div>
      if @is_editing {
        <PostEditor thread_id={thread_id} post={post} on.close={@is_editing = false}/>
      } else {
        <Prose text={post.text}/>
      }
    </div>
  </li>
}

view PostEditor(thread_id: Str, post: ShownPost, on.close) {
  var draft = Draft.of(post.text)

  <form
    edits={edit @draft}
    key={post.number}
    on.submit={
      await Server.threads.reword(thread_id, post.number, form)
      on.close()
    }
  >
    <div><textarea aria-label="Your post" value={edit @draft} required autofocus></textarea></div>
    <footer>
      <button>"Save"</button>
      <button type="button" class="ghost" on.click={on.close()}>"Cancel"</button>
    </footer>
  </form>
}
