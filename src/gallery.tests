fn with_steps(steps: Str) -> Text {
  `{"exhibits": [{"name": "Brine", "command": ["brine"], "welcome": "Hello", "tours": [`
    + `{"name": "pumps", "steps": [`
    + steps
    + `]}]}]}`
}

fn refusal(file: Str) -> Text {
  _ = json.decode_strict<Gallery>(file) catch e { return "{e}" }
  "accepted"
}

test "each kind of step is read" {
  file = with_steps(`{"expect": "Menu"}, {"type": "sól"}, {"press": "ctrl+a"}, {"pause": 1.5}`)
  expect json.decode_strict<Gallery>(file).exhibits[0].tours[0].steps == [
    :wait_for("Menu"),
    :type_text("sól"),
    :press(tui.Keystroke { key: :char('a'), mods: :ctrl }),
    :pause(1.5s),
  ]
}

test "a step that could never work is refused" {
  (step, reason) = each(
    (`{"expect": ""}`, "can't be empty"),
    (`{"expect": "Name: "}`, "can't begin or end with a space"),
    (`{"type": "a\n"}`, "can't have a control character"),
    (`{"pause": -1}`, "must be more than 0"),
    (`{"press": "any"}`, "steps[0].press"),
  )
  expect refusal(with_steps(step)).contains(reason)
}

test "settings that would turn a rule off are refused" {
  setting = each(
    `"retire_after": 0`,
    `"patience_seconds": 0`,
    `"reading": {"warning_seconds": 0}`,
    `"reading": {"words_per_minute": 0}`,
  )
  expect refusal("\{{setting}, {with_steps("")[1..]}").contains("must be")
}

expect refusal(`{"exhibits": []}`).contains("needs at least one exhibit")
