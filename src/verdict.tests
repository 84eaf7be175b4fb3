import ./samples { key_names, keys, standard_rules, standard_table }

fn outcome_by(rules: Rules, typed: Str) -> Text {
  verdict = judge(rules, thai.decode(keys(typed))) else return "correct"
  match verdict {
    :repair(slip, codes) => "{slip.name}: " + key_names(thai.encode(codes))
    :review(doubt) => "review: {doubt.name}"
    else => panic("the table only repairs or asks for review")
  }
}

fn outcome(typed: Str) -> Text { outcome_by(standard_rules(), typed) }

test outcome {
  "ท ii ek"             => "correct"
  "น tho am"            => "correct"
  "ธ i karan"           => "correct"
  "ธ u karan"           => "correct"
  "ก taikhu"            => "correct"
  "ม ek ek"             => "doubled: ม ek"
  "ร i i i"             => "doubled: ร i"
  "ท ii ek ii ek"       => "doubled: ท ii ek"
  "น tho am tho"        => "doubled: น tho am"
  "ท ek ii"             => "misordered: ท ii ek"
  "ผ tho uu"            => "misordered: ผ uu tho"
  "ธ karan i"           => "misordered: ธ i karan"
  "น am tho"            => "misordered: น tho am"
  "เ เ"                 => "lookalike: แ"
  "ค nikhahit า"        => "lookalike: ค am"
  "น nikhahit tho า"    => "lookalike: น tho am"
  "น tho nikhahit า"    => "lookalike: น tho am"
  "น nikhahit า tho"    => "lookalike: น tho am"
  "น nikhahit tho am"   => "lookalike: น tho am"
  "ม ek tho"            => "review: two_tones"
  "ม ek ek ii tho"      => "review: two_tones"
  "น tho am ek"         => "review: two_tones"
  "น tho nikhahit า ek" => "review: two_tones"
  "ek"                  => "review: stray_mark"
  "ek ek"               => "review: stray_mark"
  "า ek"                => "review: stray_mark"
  "เ เ ek"              => "review: stray_mark"
  "ก i ii"              => "review: clashing_marks"
  "ก i ek am"           => "review: clashing_marks"
  "ก am i ek"           => "review: clashing_marks"
  "ก u i"               => "review: clashing_marks"
  "ก taikhu tho"        => "review: clashing_marks"
  "ก i nikhahit"        => "review: clashing_marks"
  "เ เ เ"               => "review: lookalike"
  "ฤ า"                 => "review: lookalike"
  "ท am า"              => "review: lookalike"
}

test "a table's lookalike can't choose between two tone marks" {
  table_rules = rules.parse(standard_table + "lookalike U+0E48 U+0E49 -> U+0E49")
  expect outcome_by(table_rules, "ม ek tho") == "review: two_tones"
}

test "a lookalike that gives another goes to review" {
  table_rules = rules.parse(standard_table + "lookalike U+0E41 -> U+0E42")
  expect outcome_by(table_rules, "เ เ") == "review: lookalike"
  expect outcome_by(table_rules, "แ") == "lookalike: โ"
}

test "a doubtful sequence goes to review, even if sorting its marks would break it up" {
  table_rules = rules.parse(standard_table + "doubtful U+0E01 U+0E48")
  expect outcome_by(table_rules, "ก ek ii") == "review: lookalike"
  expect outcome_by(table_rules, "ก ii ek") == "correct"
}

test "a lookalike that sorting would break up isn't passed off as misordered marks" {
  more = "order nikhahit after sara_i tone\nlookalike U+0E34 U+0E4D -> U+0E36"
  table_rules = rules.parse(standard_table + more)
  expect outcome_by(table_rules, "ซ i nikhahit ek") == "review: lookalike"
  expect outcome_by(table_rules, "ซ nikhahit i") == "lookalike: ซ \u{e36}"
}
