import ./findings { Checker }
import ./samples { key_names, keys, standard_rules }

fn doubtful_phrases(typed: Str) -> List<Text> {
  text = keys(typed)
  found = Checker(standard_rules()).check(text)
  around(text, found)
    .filter(phrase => phrase.first_doubt() is not none)
    .map(phrase => key_names(phrase.repaired().utf8_lossy()))
}

test doubtful_phrases {
  "เ เ ม ek tho น ek ek"                    => ["แ ม ek tho น ek"]
  "ม ek tho น ek tho"                       => ["ม ek tho น ek tho"]
  "ก - ม ek tho x เ เ , ek"                 => ["ม ek tho", "ek"]
  "\u{dff} \u{e00} ฤ า ๑ ฿ \u{e7f} \u{e80}" => ["\u{e00} ฤ า ๑ ฿ \u{e7f}"]
  "เ เ ก"                                   => []
}
