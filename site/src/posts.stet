// What has been said in a thread.
import avatar { Avatar }
import widgets/relative_time { RelativeTime }
import ../../src/threads { Conversation, ShownPost }

pub view Posts(thread: Conversation) {
  <ol class="posts">
    for post in thread.posts { <PostRow post={post}/> }
  </ol>
}

view PostRow(post: ShownPost) {
  <li class="post">
    <Avatar name={post.author}/>
    <div>
      <div class="byline">
        <strong>{post.author}</strong>
        <RelativeTime class="muted" at={post.posted_at} is_past={true}/>
      </div>
      <p class="prose">{post.text.trim()}</p>
    </div>
  </li>
}
