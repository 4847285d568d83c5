import test_tabs { css }
import server/scenarios
import ./account { joined }
import ./helpers { start_thread }
import ./main { play }

test "seven threads fill the room, and an eighth is refused" with scenarios, test_tabs {
  play(() => {
    ann = joined("ann")
    for number in 1..=7 { _ = start_thread(ann, "{number}") }
    expect start_thread(ann, "8") fails e and e.message == "All seven places are taken."
    expect ann.open_tab("/").texts(css("li")) == ["1", "2", "3", "4", "5", "6", "7"]
  })
}
