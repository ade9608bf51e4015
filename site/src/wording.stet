// Small pieces of English that several screens share.
import ./allergens { Allergen }
import ./recipe { Rule }

pub fn baht(amount: Int) -> Text { "฿{amount.with_commas()}" }

// Gives "a", "a or b", or "a, b or c".
pub fn listed(words: [Text], last_joint: Str) -> Text {
  last = words.last() else return ""
  if words.size == 1 { last } else { "{words[..words.size - 1].join(", ")} {last_joint} {last}" }
}

pub fn allergen_list(allergens: [Allergen], last_joint: Str = "and") -> Text {
  listed(allergens.map(allergen => "{allergen.label}"), last_joint)
}

pub fn rule_text(rule: Rule) -> Text {
  if rule.least == rule.most { return "pick {rule.least}" }
  if rule.least > 0 { return "pick {rule.least} to {rule.most}" }
  if rule.most == 1 { "optional" } else { "up to {rule.most}" }
}

expect baht(1250) == "฿1,250"
expect listed([], "or") == "" and listed(["a"], "or") == "a"
expect listed(["a", "b", "c"], "and") == "a, b and c"
expect rule_text(Rule { least: 2, most: 2 }) == "pick 2"
expect rule_text(Rule { least: 1, most: 3 }) == "pick 1 to 3"
expect rule_text(Rule { least: 0, most: 1 }) == "optional"
expect rule_text(Rule { least: 0, most: 2 }) == "up to 2"
