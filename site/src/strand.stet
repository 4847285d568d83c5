// A thread's past week, drawn as a strand with a knot for each post. The past two days are shaded,
// so a thread is quiet once its last knot has drifted out of the shade.
import ../../share/house_rules { quiet_time }
import ../../src/room { OpenThread }

const hours_shown = 7 * 24
const quiet_hours = quiet_time.ms() / 1h.ms()

// How far across the drawing something of this age goes, as a percentage. Now is at the right.
fn across(hours_ago: Int) -> F64 {
  (F64(hours_shown - min(hours_ago, hours_shown)) * 1000.0 / F64(hours_shown)).round() / 10.0
}

pub view Strand(thread: OpenThread) {
  <svg
    class="strand"
    role="img"
    aria-label="{thread.post_ages.size.with_noun("post", "posts")} in the past week"
  >
    <rect
      x="{across(quiet_hours)}%"
      width="{across(hours_shown - quiet_hours)}%"
      height="100%"
      rx="6"
    />
    <line x1="{across(thread.age)}%" x2="100%" y1="50%" y2="50%"/>
    for i, hours_ago in thread.post_ages key i {
      <circle cx="{across(hours_ago)}%" cy="50%" r="6"/>
    }
  </svg>
}

// Labels the strands that are below it.
pub view StrandScale() {
  <div class="scale muted" aria-hidden="true">
    <span>"A week ago"</span>
    <span class="recent" style.width="{across(hours_shown - quiet_hours)}%">"Past two days"</span>
  </div>
}
