// The rules for keys and values on the command line, beyond those that cli checks.
import cli
import system
import ./record { Value }
import ./refusal { Refused }

// What the user typed. An argument comes with escapes in place of any bytes that aren't UTF-8.
pub fn typed(argument: Str) -> Text {
  text = system.raw_name_bytes(argument).into_text()
    else fail Refused { reason: "{argument} isn't UTF-8" }
  text
}

pub fn typed_value(argument: cli.AnyText) -> Value {
  value = Value.of(typed(argument.text()))
    else fail Refused { reason: "a value can't hold a line break" }
  value
}

fn looks_like_option(word: Str) -> Bool { word.bytes is ['-', '-' | 'a'..='z' | 'A'..='Z', ..] }

// cli would take a mistyped option for the value, and would print its help for `-h` in that place.
pub fn refuse_option_as_value(arguments: [Str]) {
  var words = copy arguments[..arguments.find("--") else arguments.size]
  if words is ["settle", ..] { words.retain(word => word != "--delete") }
  ["put" | "settle", store, key, value, ..] = words else return
  if looks_like_option(value) and not looks_like_option(store) and not looks_like_option(key) {
    fail Refused { reason: "{value} looks like an option. If it's the value, put -- before it" }
  }
}
