import ../../src/standing { Standing }

pub view StandingBadge(standing: Standing) {
  match standing {
    :active => <span class="badge standing success">"Active"</span>
    :quiet => <span class="badge standing warning">"Quiet"</span>
    :closed => <span class="badge standing">"Closed"</span>
  }
}
