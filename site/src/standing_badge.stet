import icons { Icon }
import ../../src/standing { Standing }

pub view StandingBadge(standing: Standing) {
  match standing {
    :active => <span class="badge standing success">"Active"</span>
    :quiet => <span class="badge standing warning">"Quiet"</span>
    :protected => <span class="badge standing primary"><Icon name={icons.shield}/>"Protected"</span>
    :closed => <span class="badge standing">"Closed"</span>
  }
}
