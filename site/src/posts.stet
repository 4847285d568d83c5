// What has been said in a thread.
import avatar { Avatar }
import widgets/relative_time { RelativeTime }
import ../../src/threads { Conversation, ShownPost }
import ./prose { Prose }

// For someone who is coming back to a thread, a line marks where they left off.
pub view Posts(thread: Conversation, posts_read: Int = 0) {
  <ol class="posts">
    for post in thread.posts {
      if posts_read > 0 and post.number == posts_read + 1 {
        <li id="unread" class="eyebrow">"Since your last visit"</li>
      }
      <PostRow post={post}/>
    }
  </ol>
}

view PostRow(post: ShownPost) {
  <li class="post">
    <Avatar name={post.author}/>
    <div>
      <div class="byline">
        <strong>{post.author}</strong>
        <RelativeTime class="muted" at={post.posted_at} is_past={true}/>
      </div>
      <Prose text={post.text}/>
    </div>
  </li>
}
