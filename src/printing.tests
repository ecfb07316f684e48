// A printout of a drawing that's zoomed or panned. These run in Chromium.
import random
import test_tabs { BrowserTab, css, wait }
import server/scenarios
import ./helpers/accounts { joined, signed_in }
import ./helpers/server_calls { send_in }
import ./main { play }
import ./worksheets

with scenarios, test_tabs

type Screen = hers | inspectors

fn example_on(screen: Screen) -> BrowserTab {
  ann = joined("ann")
  id = ann.send(Server.worksheets.create_example())
  if screen is :hers { return ann.open_tab("/worksheets/{id}") }
  send_in(ann, id)
  signed_in("admin").open_tab("/office/{id}")
}

// A room's or a door's box in whole pixels, from the top left corner of the drawing's frame.
data Place { left: F64, top: F64, right: F64, bottom: F64, is_in_frame: Bool }

fn places(tab: BrowserTab) -> List<Place> {
  frame = tab.bounding_box(css(".drawing"))
  tab.bounding_boxes(css("#floor-plan :is(.room, .door)")).map(it => {
    (left, top) = ((it.x - frame.x).round(), (it.y - frame.y).round())
    (right, bottom) = (left + it.width.round(), top + it.height.round())
    is_in_frame = left >= 0.0 and top >= 0.0 and right <= frame.width and bottom <= frame.height
    Place { left, top, right, bottom, is_in_frame }
  })
}

fn printed(tab: BrowserTab) -> List<Place> {
  tab.set_printing(true)
  on_paper = places(tab)
  tab.set_printing(false)
  wait(1s)
  on_paper
}

// Drags from the middle of the frame. It uses a finger, since a mouse on a room would move the
// room.
fn pan(tab: BrowserTab, across: F64, down: F64) {
  frame = tab.bounding_box(css(".drawing"))
  (x, y) = (frame.width / 2.0, frame.height / 2.0)
  tab.finger_down(css(".drawing"), x, y)
  tab.finger_move(css(".drawing"), x + across, y + down)
  tab.finger_up()
  wait(2s)
}

test "a zoomed drawing prints its six rooms and seven doors, and stays zoomed" {
  set_time_limit(2m)
  screen = each(Screen.all)
  play(() => {
    tab = example_on(screen)
    whole = printed(tab)
    expect whole.count(it => it.is_in_frame) == 13

    for _ in 0..2 { tab.click("Zoom in") }
    wait(1s)
    centered = places(tab)
    for _ in 0..5 { pan(tab, across: 300.0, down: 200.0) }
    zoomed = places(tab)
    expect zoomed != centered and zoomed.count(it => it.is_in_frame) < 13
    expect printed(tab) == whole and places(tab) == zoomed
  })
}

// Every way to change what's in view.
type Gesture = zoom_in | double_click | pinch | key | drag | focus_on_a_door

fn make(tab: BrowserTab, gesture: Gesture, edit rng: random.Rng) {
  match gesture {
    :zoom_in => if tab.is_enabled("Zoom in") { tab.click("Zoom in") }
    :double_click => {
      tab.double_click(css(".drawing"))

      // That may have picked a room, which a finger would then move.
      if tab.is_visible("Close") { tab.click("Close") }
    }
    :pinch => {
      tab.finger_down(css(".drawing"), 100.0, 100.0)
      tab.finger_down(css(".drawing"), 150.0, 100.0, finger: 2)
      tab.finger_move(css(".drawing"), F64(160 + rng.below(100)), 100.0, finger: 2)
      for finger in [1, 2] { tab.finger_up(finger) }
    }
    :key => {
      keys: [Str] = ["+", "-", "left", "right", "up", "down"]
      tab.press_in(css(".drawing [tabindex]:has(svg)"), keys[rng.below(keys.size)])
    }
    :drag => pan(tab, across: F64(rng.below(200) - 100), down: F64(rng.below(200) - 100))
    :focus_on_a_door => tab.focus(css(".door[aria-label^='Door {4 + rng.below(4)}']"))
  }

  wait(1s)
}

test "however the drawing is zoomed or panned, it prints as it does at first" {
  set_time_limit(3m)
  (screen, width) = (each(Screen.all), each(1_280, 390))
  play(() => {
    tab = example_on(screen)
    tab.resize(width, 900)
    whole = printed(tab)
    expect whole.all(it => it.is_in_frame)

    var rng = random.new(width + Int(screen)), gestures = Gesture.all.map(it => it)
    rng.shuffle(edit gestures)
    for gesture in [Gesture.zoom_in][..] + gestures {
      make(tab, gesture, edit rng)
      on_screen = places(tab)
      expect printed(tab) == whole and places(tab) == on_screen
    }
  })
}
