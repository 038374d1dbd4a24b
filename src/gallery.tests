fn with_steps(steps: Str) -> Text {
  `{"exhibits": [{"name": "Brine", "command": ["brine"], "welcome": "Hello", "tours": [`
    + `{"name": "pumps", "steps": [`
    + steps
    + `]}]}]}`
}

fn refusal(file: Str) -> Text {
  _ = json.decode_strict<Gallery>(file) catch e { return "{e}" }
  "accepted"
}

test "each kind of step is read" {
  file = with_steps(`{"expect": "Menu"}, {"type": "sól"}, {"press": "ctrl+a"}, {"pause": 1.5}`)
  expect json.decode_strict<Gallery>(file).exhibits[0].tours[0].steps == [
    :wait_for("Menu"),
    :type_text("sól"),
    :press(tui.Keystroke { key: :char('a'), mods: :ctrl }),
    :pause(1.5s),
  ]
}

test "a step that could never work is refused" {
  (step, reason) = each(
    (`{"expect": ""}`, "can't be empty"),
    (`{"expect": "Name: "}`, "can't begin or end with a space"),
    (`{"type": "a\n"}`, "can't have a control character"),
    (`{"pause": -1}`, "must be more than 0"),
    (`{"press": "any"}`, "steps[0].press"),
  )
  expect refusal(with_steps(step)).contains(reason)
}

test "settings that would turn a rule off are refused" {
  setting = each(
    `"retire_after": 0`,
    `"patience_seconds": 0`,
    `"reading": {"warning_seconds": 0}`,
    `"reading": {"words_per_minute": 0}`,
  )
  expect refusal("\{{setting}, {with_steps("")[1..]}").contains("must be")
}

expect refusal(`{"exhibits": []}`).contains("needs at least one exhibit")

fn with_menu_key(value: Str) -> Text { "\{\"menu_key\": {value}, {with_steps("")[1..]}" }

expect json.decode_strict<Gallery>(with_steps("")).menu_key == :f1

test "each menu key is the key that it's named for" {
  name = each(MenuKey.all).name
  menu_key = json.decode_strict<Gallery>(with_menu_key(json.quote(name))).menu_key
  step = json.decode_strict<Step>("\{\"press\": \"{name}\"}")
  expect step == :press(tui.Keystroke { key: menu_key.key })
  expect menu_key.label == name[..1].upper_ascii() + name[1..]
}

test "any other menu key is refused, with the choices" {
  message =
    refusal(with_menu_key(each(`"m"`, `"enter"`, `"f13"`, `"F1"`, `""`, "1", "null", "[]", `{}`)))
  expect message.contains("f1, f2, f3, f4, f5, f6, f7, f8, f9, f10, f11, f12, home or tab")
}

fn with_keep_first_key(value: Str) -> Text {
  with_steps("").replace(`"tours"`, "\"keep_first_key\": {value}, \"tours\"")
}

expect not json.decode_strict<Gallery>(with_steps("")).exhibits[0].keep_first_key

test "keep_first_key may be true or false" {
  is_on = each(true, false)
  gallery = json.decode_strict<Gallery>(with_keep_first_key("{is_on}"))
  expect gallery.exhibits[0].keep_first_key == is_on
}
