// Where the offer to bring back a sheet lies.
import test_tabs { BoundingBox, css }
import ./rules/visits { first_visits }
import ./testing/aims { at_the_heart, at_the_letter, straight_across }
import ./testing/player { click_at, open_game }
import ./testing/saves { load_sheet }
import ./testing/screen { offer }
import ./testing/windows { usual_windows }

with test_tabs

const ways_to_replace: List<List<Text>> = [
  ["Fresh sheet"],
  ["Next caller"],
  ["Callers", "The Postmistress, 3 of 3 seals"],
  ["Your own", "Ship", "Deal the sheet"],
]

test "in any window, the offer is in sight, and clear of Roll and of the button just pressed" {
  set_time_limit(4m)
  tab = open_game()
  load_sheet(tab, first_visits[0], [at_the_letter, at_the_heart])
  for (width, height) in usual_windows {
    tab.resize(width, height)
    for buttons in ways_to_replace {
      places = buttons.map(button => {
        tab.hover(button)
        place = tab.bounding_box(button)
        tab.click(button)
        place
      })

      box = tab.bounding_box(offer)
      expect box.y >= 0.0 and box.y + box.height <= F64(height)
      expect not places.any(place => place.overlaps(box))

      // Roll has no place while it's scrolled out of sight, under the title.
      (roll_at, title) = (tab.bounding_box("Roll"), tab.bounding_box(css(".masthead")))
      expect not roll_at.overlaps(box) or roll_at.y + roll_at.height <= title.y + title.height
      click_at(tab, box)
      expect tab.is_visible("Next caller")
    }
  }
}

test "neither the page nor a dialog can scroll a button into the offer's place" {
  set_time_limit(4m)
  tab = open_game()
  load_sheet(tab, first_visits[0], List.filled(7, straight_across))
  for (width, height) in [(1000, 400), (320, 480), (800, 360)] {
    tab.resize(width, height)
    tab.click("Try again")
    box = tab.bounding_box(offer)
    tab.click(offer)

    // Each button is brought level with the offer's place, as far as the page will scroll.
    for button in ["Try again", "Fresh sheet"] {
      place = tab.bounding_box(button)
      tab.hover(button)
      tab.scroll_by(button, 0.0, tab.bounding_box(button).y - box.y)
      click_at(tab, BoundingBox { ..box, width: min(box.width, place.width) })
      expect tab.texts(css(".outcome h2")) == ["The sun has gone 0 of 3 seals"]
    }

    tab.click("Callers")
    (dialog, list) = (tab.bounding_box(css("dialog")), tab.bounding_box(css(".caller-list")))
    expect not box.overlaps(BoundingBox { ..list, y: dialog.y, height: dialog.height })
    tab.click("Close")
  }
}
