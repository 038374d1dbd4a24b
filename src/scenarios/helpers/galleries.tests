// Gallery files, and scripts that stand in for the exhibits' programs.
import exec { Script, ScriptStep }

// Each setting is a field of the file, such as `"retire_after": 1`.
pub fn gallery_file(exhibits: [Text], settings: [Str] = []) -> Text {
  var file = "\{\"exhibits\": [{exhibits.join(",")}]}"
  for setting in settings { file = with_field(file, setting) }
  file
}

// A setting that gives each word 10 ms, and the warning 3 seconds.
pub fn quick_pace(base_seconds: Str = "2") -> Text {
  """
    "reading": \{"base_seconds": {base_seconds}, "words_per_minute": 6000, "warning_seconds": 3}
    """
}

pub fn exhibit(name: Str, tours: [Str] = []) -> Text {
  """
    \{"name": "{name}", "command": ["{name}"], "welcome": "Welcome", "tours": [{tours.join(",")}]}
    """
}

// Adds a field, such as `"tours": []`, to a JSON object.
fn with_field(object: Str, field: Str) -> Text { "\{{field}, {object[1..]}" }

pub fn with_keep_first_key(entry: Str, value: Str = "true") -> Text {
  with_field(entry, "\"keep_first_key\": {value}")
}

// An exhibit that greets, takes these steps and then waits.
pub fn program(name: Str, steps: List<ScriptStep> = []) -> Script {
  greeting: List<ScriptStep> = [:stdout("Welcome to {name}\r\n")]
  Script { steps: greeting + steps + [:read_to_end] }
}

pub const pump_tour = `{"name": "pumps", "steps": [{"type": "###"}, {"expect": "Pumping"}]}`

pub fn pumps() -> Script { program("brine", [:read_until("###"), :stdout("Pumping")]) }

pub const lamp_room = `{"name": "The lamp room", "command": ["tally"], "welcome": "Your name:"}`

pub fn tally(steps: List<ScriptStep>) -> Script {
  prompt: List<ScriptStep> = [:stdout("Your name: ")]
  Script { steps: prompt + steps }
}

pub fn sign_in(name: Str, number: Int) -> List<ScriptStep> {
  [:read_until("{name}\r"), :stdout("( No. {number} ) {name} is on shift.\r\nYour name: ")]
}

// A lamp room whose prompt is on the bottom row, so that any message scrolls the terminal.
pub fn full_tally(names: [Str]) -> Script {
  var steps: List<ScriptStep> = [:stdout("\r\n".repeat(22) + "Your name: ")]
  for index, name in names { steps.append(sign_in(name, index + 1)) }
  Script { steps: steps + [:read_to_end] }
}

pub const demo_shaft: Text =
  `{"name": "Down the shaft", "command": ["descent"], "welcome": "Choose a level", "tours": [`
    + `{"name": "the old sea", `
    + `"steps": [{"press": "1"}, {"expect": "shallow sea"}, {"pause": 12}]}]}`

// As in the demo, the lamp room keeps the first key, and has a tour.
pub const demo_lamp_room = with_field(
  with_keep_first_key(lamp_room),
  `"tours": [{"name": "signing in", `
    + `"steps": [{"type": "Kinga"}, {"press": "enter"}, {"expect": "No. 1"}, {"pause": 2}]}]`,
)

pub const demo_exhibits: List<Text> = [demo_shaft, demo_lamp_room]
