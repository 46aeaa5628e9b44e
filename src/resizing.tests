// A window that's too small, outside trading. During trading it pauses the game, which
// pausing.tests covers.
import ./testing/game { Game, after_monday, at_the_bell }
import ./testing/keyboard { down, end, enter, page_down, up }

test "shrinking and growing the window keeps your place in your trades" {
  var game = at_the_bell(7)
  top = game.press("3")
  scrolled = game.press(page_down)
  expect scrolled != top

  game.session.resize((79, 24))
  _ = game.press("")
  game.session.resize((80, 24))
  expect game.press("") == scrolled
}

// A key that the welcome screen or the review listens for.
table MenuKey | text: Str {
  enter       | enter
  next_day    | "n"
  pause       | "p"
  result      | "1"
  story       | "2"
  trades      | "3"
  up          | up
  down        | down
  page_down   | page_down
  end         | end
}

// These are typed again after each of the other keys, so a long list would make the test slow.
type FewKeys = List<MenuKey> where it.size <= 4

// Makes the window too small in each way, types these keys, and restores it.
fn Game.expect_same_after_shrinking(edit self, keys: [MenuKey]) {
  before = @frame().runs()
  for size in [(79, 24), (80, 23), (79, 60), (1, 1)] {
    @session.resize(size)
    expect not @press(keys.map(key => key.text).join("")).contains("CLOSING BELL")
    @session.resize((80, 24))
    expect @frame().runs() == before
  }
}

test "outside trading, a small window takes no keys, and growing it brings back the same screen" (
  earlier: List<MenuKey>,
  meanwhile: FewKeys,
) {
  set_time_limit(120s)
  var welcomed = Game.for_day(7), game = at_the_bell(7)
  welcomed.expect_same_after_shrinking(meanwhile)

  _ = game.press("3")
  for key in earlier {
    _ = game.press(key.text)
    if game.app.phase is :trading { return }
    game.expect_same_after_shrinking(meanwhile)
  }
}

test "a small window takes no keys from a morning or the week's page, and brings it back the same" {
  var game = after_monday()
  _ = game.press(each("4", "3{page_down}", "n"))
  before = game.frame().runs()
  for size in [(79, 24), (80, 23)] {
    game.session.resize(size)
    expect game.press("{enter}n14{down}p").contains("needs 80 columns")
    game.session.resize((80, 24))
    expect game.frame().runs() == before
  }
}
