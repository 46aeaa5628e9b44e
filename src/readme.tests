// README.md's example runs as shown.
import ./testing/game { Game }
import ./week { Week }

const readme: [u8] = embed "../README.md"

test "the README's two screens are what week 12 shows after Enter and after n, and q y leaves" {
  text = readme.utf8() else panic("the README isn't UTF-8")
  shown = text.split_text("```text\n")[1..].map(rest => Text(rest.cut_text("```").0))
  expect shown.size == 2

  var game = Game.for_week(Week.new(12))
  expect game.play_day().contains(shown[0]) and game.press("n").contains(shown[1])
  _ = game.press("qy")
  expect game.session.has_quit()
}
