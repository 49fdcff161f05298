// Back and Forward, which bring up a page that the browser has kept just as it was left.
import random
import test_tabs { BrowserTab, css, wait }
import ./testing/aims { at_the_heart, at_the_letter, straight_across }
import ./testing/player {
  Move, make_move, open_game, roll, roll_all, roll_and_catch, set_aim, start_rolling,
}
import ./testing/saves { reload_with, sheets_key, stored_sheets }
import ./testing/screen { clock, offer, open_visits, warmed }

with test_tabs

// A test's tab has the game at every address. So the page in between is one too, but isn't played.
fn open_again(tab: BrowserTab) {
  tab.visit("/elsewhere")
  tab.visit("/")
}

fn back_twice(tab: BrowserTab) {
  tab.back()
  tab.back()
}

fn forward_twice(tab: BrowserTab) {
  tab.forward()
  tab.forward()
}

fn win_on_a_second_page() -> BrowserTab {
  tab = open_game()
  roll(tab, at_the_letter)
  open_again(tab)
  roll(tab, at_the_heart)
  tab
}

fn shows_the_win(tab: BrowserTab) -> Bool {
  tab.texts(css(".caller h2, .outcome h2"))
      == ["The Postmistress par 2", "A perfect reading 3 of 3 seals"]
    and warmed(tab) == ["Letter singed", "Heart singed", "Crown 93°"]
}

test "Back shows the sheet that a later page finished, and playing on doesn't lose it" {
  set_time_limit(120s)
  tab = win_on_a_second_page()
  back_twice(tab)
  expect shows_the_win(tab)
  tab.click("Fresh sheet")
  tab.reload()
  tab.click(offer)
  expect shows_the_win(tab)
}

test "Back shows the offer that a later page made, and Forward shows that it was taken" {
  set_time_limit(120s)
  tab = win_on_a_second_page()
  tab.click("Next caller")
  back_twice(tab)
  expect tab.texts(css(".caller h2")) == ["The Deckhand par 3"]
  expect clock(tab) == "9 a.m. 7 rolls left"
  tab.click(offer)
  forward_twice(tab)
  expect shows_the_win(tab) and not tab.is_visible(offer)
}

test "Back finishes a roll that was under way, and leaves nothing to catch" {
  tab = open_game()
  start_rolling(tab, at_the_letter)
  wait(500ms)
  open_again(tab)
  back_twice(tab)
  expect clock(tab) == "10 a.m. 6 rolls left" and tab.is_disabled("Catch")
  expect warmed(tab) == ["Letter singed", "Heart 119°", "Crown 93°"]
  words = tab.screen()
  tab.press("c")
  expect tab.screen() == words
}

// All that the page shows, without the line for its address.
fn words_of(tab: BrowserTab) -> List<Text> { tab.screen().lines()[1..].map(line => "{line}") }

// Leaves something unfinished that a reload wouldn't keep: a roll, an aim or a dialog.
fn leave_a_loose_end(tab: BrowserTab, edit rng: random.Rng) {
  match rng.below(4) {
    0 => tab.press("g")
    1 => tab.press("w")
    2 => tab.click("How to play")
    else => {}
  }
}

test "after any moves on any of a tab's pages, Back and Forward show what a reload would" {
  set_time_limit(4m)
  (tab, witness) = (open_game(), open_game())
  var rng = random.new(each(1, 2, 3))
  open_again(tab)
  var page = 2
  var moves = Move.all[..] + [Move.roll_and_catch, Move.fresh_sheet, Move.bring_back]
  rng.shuffle(edit moves)
  for move in moves {
    if tab.is_visible("Roll") { make_move(tab, move, edit rng) } else { tab.click("Fresh sheet") }
    leave_a_loose_end(tab, edit rng)
    reload_with(witness, stored_sheets(tab))
    if page == 2 or (page == 1 and rng.below(2) == 0) {
      tab.back()
      page -= 1
    } else {
      tab.forward()
      page += 1
    }

    expect words_of(tab) == words_of(witness)
  }
}

test "after any moves that couldn't be saved, Back keeps the page's sheet and its offer" {
  set_time_limit(4m)
  tab = open_game()
  var rng = random.new(each(1, 2))
  roll(tab, straight_across)
  tab.set_storage_full(true)
  roll_and_catch(tab, at_the_letter, 500ms)
  for move in Move.all {
    make_move(tab, move, edit rng)
    words = tab.screen()
    tab.visit("/elsewhere")
    tab.back()
    expect tab.screen() == words
  }
}

test "Back finishes a winning roll, and saves its seals" {
  set_time_limit(120s)
  tab = open_game()
  roll(tab, at_the_letter)
  set_aim(tab, at_the_heart)

  // The page in between can't find this roll in storage, so it won't save the seals itself.
  tab.set_storage_full(true)
  tab.click("Roll")
  tab.set_storage_full(false)
  tab.visit("/elsewhere")
  tab.back()
  expect shows_the_win(tab)
  expect open_visits(open_game())[0] == "The Postmistress, 3 of 3 seals"
}

test "a sheet that couldn't be saved gives way to one that a later page did save" {
  set_time_limit(120s)
  tab = open_game()
  tab.set_storage_full(true)
  roll(tab, straight_across)
  tab.set_storage_full(false)
  open_again(tab)
  roll_all(tab, [at_the_letter, at_the_heart])
  back_twice(tab)
  expect shows_the_win(tab)
  tab.click("Next caller")
  tab.reload()
  tab.click(offer)
  expect shows_the_win(tab)
}

test "a sheet that couldn't be saved outlasts another tab's saves" {
  (tab, other) = (open_game(), open_game())
  tab.set_storage_full(true)
  roll(tab, at_the_letter)
  tab.visit("/elsewhere")
  other.set_storage_full(false)
  other.click("Roll")
  expect stored_sheets(other) is not none
  tab.back()
  expect warmed(tab) == ["Letter singed", "Heart 119°", "Crown 93°"]
}

test "Back keeps the page's sheet if the saved one has gone, or can't be used" {
  tab = open_game()
  roll(tab, at_the_letter)
  saved = stored_sheets(tab) else panic("the sheet wasn't saved")
  tab.visit("/elsewhere")
  tab.store(:session, sheets_key, each(none, some(saved[1..]), some(saved.replace("The", "A"))))
  tab.back()
  expect warmed(tab) == ["Letter singed", "Heart 119°", "Crown 93°"]
}
