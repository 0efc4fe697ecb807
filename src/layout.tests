// These tests need Chromium, for its layout.
import test_tabs { css }
import server/scenarios
import ./main { play }
import ./people { invited }

with scenarios, test_tabs

test "every link in the bar is clear at every width, however long the teacher's name is" {
  set_time_limit(2m)
  name = each(Text("jo"), "w".repeat(60))
  play(() => {
    tab = invited(name, :teacher).0.open_tab("/check")

    // These steps meet each width at which the bar changes, and the next pixel is tried too.
    for step in 320..=1440 by 32 {
      for width in [step, step + 1] {
        tab.resize(width, 700)
        boxes = tab.bounding_boxes(
          css(".shell > header :is(.brand, nav > a, [aria-label='Your account'])")
        )
        expect boxes.size == 8
        for at, box in boxes {
          expect box.x >= 0.0 and box.x + box.width <= F64(width)
          expect not boxes[..at].any(other => other.overlaps(box))
        }
      }
    }
  })
}
