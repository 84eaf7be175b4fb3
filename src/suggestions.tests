import sim
import ./samples { any_rules, any_text, key_names, keys, standard_rules }

fn suggested(typed: Str) -> List<Text> {
  suggest(Checker(standard_rules()), thai.decode(keys(typed)))
    .map(codes => key_names(thai.encode(codes)))
}

test suggested {
  "บ tho ek า น"                 => ["บ ek า น", "บ tho า น"]
  "บ ek tho ek น"                => ["บ ek น", "บ tho น"]
  "ท tho ek ii"                  => ["ท ii ek", "ท ii tho"]
  "ก i u น"                      => ["ก i น", "ก u น"]
  "ท า ek เ ร"                   => ["ท า เ ร", "ท ek า เ ร"]
  "เ ek ก"                       => ["เ ก", "เ ก ek"]
  "เ ek เ ก"                     => ["แ ก"]
  "ek ก"                         => ["ก", "ก ek"]
  "ek ek"                        => [""]
  "ek tho"                       => []
  "ฤ า"                          => []
  "บ tho ek น tho ek"            => []
  "ก ek ek ek ek ek ek tho น"    => ["ก ek น", "ก tho น"]
  "ก ek ek ek ek ek ek ek tho น" => []
}

expect numbered([]) == ""
expect numbered([[], [0x01], [0x01, 0x32]]) == "1 drop 2 ก 3 กา"

test "with any table, there's nothing to find in a suggestion" (_run: u16) {
  checker = Checker(any_rules())
  text = List.filled_by(60, _ => any_text(Sim.below(6))).join(" ")
  found = checker.check(text)
  for phrase in phrases.around(text, found) {
    for codes in suggest(checker, thai.decode(phrase.repaired())) {
      expect checker.check(thai.encode(codes)) == []
    }
  }
}
