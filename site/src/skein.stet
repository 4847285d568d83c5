// The app's emblem, which has a strand in the color of each place.
import ../../share/house_rules { place_count }

pub view Skein() {
  <svg class="skein" viewBox="0 0 120 100" preserveAspectRatio="none" aria-hidden="true">
    for place in 1..=place_count {
      <path class="place-{place}" d="M4 {place * 13 - 2} q14 -12 28 0 t28 0 t28 0 t28 0"/>
    }
  </svg>
}
