// Chooses the screen, and says what each key does.
import extra/term_ui as ui
import extra/tui
import ./app { App }
import ./floor_view
import ./look
import ./morning_view
import ./review { Review }
import ./review_view
import ./stall { Command }

const min_columns = 80
const min_rows = 24

// This runs again after every key, timer or resize, so the state changes only inside a handler, or
// in a way that's safe to repeat.
pub fn show(edit app: App) {
  // **No single key gives up a week that's under way.**
  claim before ui.quit() { (old app).is_asking or not (old app).is_week_under_way() }

  // This comes first, so that the question gets each key before any screen does.
  if app.is_asking {
    question(edit app)
  } else if ui.is_pressed(:char('q')) {
    if app.is_week_under_way() { app.ask_to_give_up() } else { ui.quit() }
  }

  ui.with_size((columns, rows) => {
    if columns < min_columns or rows < min_rows {
      too_small(edit app)
    } else {
      match app.phase {
        :morning => morning(edit app)
        :trading => trading(edit app)
        :paused => paused(edit app)
        :closed(review) => closed(review, edit app)
      }
    }
  })
}

// The screen is still drawn underneath, so that a list remembers how far it was scrolled.
fn question(edit app: App) {
  ui.overlay(
    :center,
    () => ui.panel(
      "Give up this week?",
      padding: (2, 0),
      () => ui.text("Press y to quit, or any other key to go back."),
    ),
  )
  ui.intercept_keys(event => {
    match event {
      :key(:char('c'), :ctrl) => return false
      :key(:char('y'), :plain) => ui.quit()
      :key(_, _) => app.stop_asking()
      else => return false
    }

    true
  })
}

fn too_small(edit app: App) {
  if app.phase is :trading { app.pause() }
  ui.text(
    "The exchange needs {min_columns} columns and {min_rows} rows. The game waits until it has them, and q quits."
  )

  // A list that isn't drawn forgets how far it was scrolled. So the review is still drawn, in no
  // room, and keys are kept from it.
  if app.phase is :closed(review) {
    ui.intercept_keys(event => event is :key(key, :plain) and key != :char('q'))
    ui.column(height: :fixed(0), () => review_page(review, app))
  }
}

fn morning(edit app: App) {
  morning_view.show(app.day.floor, app.today.weekday(), app.today.name())
  trading_keys()
  if ui.is_pressed(:enter) { app.ring_opening_bell() }
}

fn trading(edit app: App) {
  floor_view.show(app.day.floor, app.day.your_stall(), app.today.weekday())
  trading_keys()
  if ui.is_pressed(:char('p')) { app.pause() }
  ui.on_event(event => {
    :key(key, :plain) = event else return false
    app.day.obey(command_for(key) else return false)
    true
  })

  // The timer is dropped while another screen is up, so it starts afresh after a pause.
  if ui.every("tick", app.tick_length) { app.advance() }
}

// A pause is for stepping away, so it shows nothing of the floor but the time.
fn paused(edit app: App) {
  floor_view.title_bar(app.day.floor.tick)

  // The question is already in the middle of the screen, where this panel would cover it.
  if app.is_asking { return }
  ui.overlay(
    :center,
    () => ui.panel("Paused", padding: (2, 0), () => ui.label("Press p to go on, or q to quit.")),
  )
  if ui.is_pressed(:char('p')) { app.resume() }
}

table command_for(key: tui.Key) -> Command? {
  :up                      => :move(1)
  :down                    => :move(-1)
  :page_up                 => :move(5)
  :page_down               => :move(-5)
  :right                   => :widen
  :left                    => :narrow
  :char('+') or :char('=') => :larger
  :char('-')               => :smaller
  :char('c')               => :center
  :char(' ')               => :pull_out
  else                     => none
}

fn trading_keys() {
  look.keys([
    ("↑↓", "raise/lower"),
    ("PgUp/PgDn", "by 5"),
    ("c", "center on the guide price"),
    ("p", "pause"),
  ])
  look.keys([
    ("←→", "narrow/widen"),
    ("+ -", "size"),
    ("Space", "pull out for a moment"),
    ("q", "quit"),
  ])
}

// No trading key leaves this screen, since the player may still be pressing one at the bell.
fn closed(review: Review, edit app: App) {
  review_page(review, app)
  pages = review_view.pages(app.today)
  page_keys = pages.map(page => "{page.key()}").join(" ")
  is_week_over = app.today is :in_week(_, week) and week.is_over()
  look.keys([
    (page_keys, "pages"),
    ("↑↓ PgUp/PgDn", "scroll your trades"),
    ("n", if is_week_over { "next week" } else { "next day" }),
    ("q", "quit"),
  ])
  for page in pages {
    if ui.is_pressed(:char(page.key())) { app.page = page }
  }

  if ui.is_pressed(:char('n')) { app.next_day() }
}

fn review_page(review: Review, app: App) {
  review_view.show(app.page, review, app.day.floor, app.today)
}
