// Tables and text that the tests of several modules use.
import ./rules { Rules }

pub const standard_table: Str = embed "../rules/thai.rules"

pub fn standard_rules() -> Rules {
  rules.parse(standard_table) catch e { panic("{e.message}") }
}
