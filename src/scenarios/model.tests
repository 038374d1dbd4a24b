// Compares generated visits with a plain model, which shares no code with the host.
import exec { ScriptStep }
import server/scenarios { HostProcess }
import ../main { with_quick_gallery }
import ./helpers/galleries { exhibit, program, with_keep_first_key }
import ./helpers/screens {
  Key, menu_hint, menu_rows, pass, screen, typed_into_copies, warning, words_on,
}

with scenarios

// The menu's rows are Back, Finish and these.
const model_exhibits = ["brine", "shaft", "missing"]

// The model doesn't follow keys that are left unfinished.
type Button = Key where it.is_whole

type Place = tours | session | menu(row: Int) | warning

type Model {
  // Whether brine and shaft have keep_first_key on.
  keeps_first_key: [Bool; 2],
  place: Place = :tours,
  exhibit: Size = 0,
  // What each visit's copy has been sent.
  typed: List<Text> = [],
  dropping: Button? = none,
}

fn Model.begin_visit(edit self) {
  @typed.push("")
  @place = :session
}

fn Model.press(edit self, button: Button) {
  if @dropping == button { return }
  before = @place
  match (before, button) {
    (:tours, _) => {
      @begin_visit()
      if button is :menu_key { @place = :menu(0) }
      if button is :letter | :one | :two and @keeps_first_key[@exhibit] {
        @typed[@typed.size - 1].add(button.bytes)
      }
    }
    (:session, :menu_key) => @place = :menu(0)
    (:session, _) => @typed[@typed.size - 1].add(button.bytes)
    (:menu(row), :up) => @place = :menu(max(row - 1, 0))
    (:menu(row), :down) => @place = :menu(min(row + 1, 4))
    (:menu(0), :enter) | (:menu(_), :escape) | (:warning, :one) => @place = :session
    (:menu(1), :enter) => {
      @place = :tours
      @exhibit = 1 - @exhibit
    }
    (:menu(row), :enter) if row != 4 => {
      @exhibit = row - 2
      @begin_visit()
    }
    (:warning, :two) => @begin_visit()
    else => {}
  }

  has_closed = before is :menu(_) | :warning and @place is :tours | :session
  @dropping = if has_closed { button } else { none }
}

fn Model.expect_screen(self, host: HostProcess) {
  name = model_exhibits[@exhibit]
  match @place {
    :tours => {
      invitation = if @keeps_first_key[@exhibit] { "Start typing" } else { "Press any key" }
      expect words_on(host) == "Welcome to {name} {name} {invitation} to begin"
    }
    :session => {
      secret = if @typed[@typed.size - 1].contains("q") { "Secret " } else { "" }
      expect words_on(host) == "Welcome to {name} {secret}{name} {menu_hint}"
    }
    :menu(row) => {
      var rows: List<Text> = [
        "Back to {name}",
        "Finish my visit",
        "brine",
        "shaft",
        "missing (not ready)",
      ]
      rows[row] = "> {rows[row]}"
      expect menu_rows(screen(host)) == rows and not screen(host).contains("Secret")
    }
    :warning => expect screen(host).contains(warning) and not screen(host).contains("Secret")
  }
}

type Move = press(Button) | press_twice(Button) | choose(RowNumber) | hesitate | await_warning
type RowNumber = Int where 0 <= it <= 4
type Moves = List<Move> where it.size <= 6

fn Move.buttons(self) -> List<Key> {
  match self {
    :press(button) => [button]
    :press_twice(button) => [button, button]
    :choose(row) => [Key.menu_key] + List.filled(row, Key.down) + [Key.enter]
    :hesitate | :await_warning => []
  }
}

test "the screen, and what each copy is sent, follow a plain model" (
  moves: Moves,
  keeps_first_key: [Bool; 2],
) {
  set_time_limit(120s)
  steps: List<ScriptStep> = [:read_until("q"), :stdout("Secret")]
  programs = [("brine", program("brine", steps)), ("shaft", program("shaft", steps))]
  var exhibits = model_exhibits.map(name => exhibit(name))
  for index, is_on in keeps_first_key {
    if is_on { exhibits[index] = with_keep_first_key(exhibits[index]) }
  }

  with_quick_gallery(exhibits, programs, host => {
    var model = Model { keeps_first_key }, idle = 0s
    for move in [Move.press(:letter), Move.press(:letter)] + moves {
      for button in move.buttons() {
        host.type_text(button.bytes)
        pass(200ms)
        idle = 200ms
        model.press(button)
        model.expect_screen(host)
      }

      // Each wait counts from the last key. The longer one ends over a second into a warning.
      wait = match move {
        :hesitate => 1s
        :await_warning if model.place is not :warning => 3.6s
        else => 0s
      }

      if wait <= idle { continue }
      pass(wait - idle)
      idle = wait
      model.dropping = none
      if move is :await_warning and model.place is not :tours { model.place = :warning }
      model.expect_screen(host)
    }

    expect typed_into_copies().sorted() == model.typed.filter(keys => keys != "").sorted()
  })
}
