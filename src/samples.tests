// Values that several modules' tests share.
import json
import ./rules { Rules }

pub const rules_json: [u8] = embed "../demo/rules.json"

pub fn sample_rules() -> Rules {
  json.decode_strict<Rules>(rules_json) catch e { panic("the demo's rules are valid: {e}") }
}
