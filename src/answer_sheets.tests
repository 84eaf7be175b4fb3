import ./samples { standard_rules }

// Each answer that the sheet gives, or why it's refused.
fn read_sheet(sheet: [u8]) -> Text {
  var known = Answers()
  read(edit known, Checker(standard_rules()), "a", sheet) catch e {
    return "{e.source}: {e.message}"
  }

  known.by_phrase
    .map((phrase, answer) => match answer.outcome {
      :keep => "{answer.source} keeps {phrase.utf8_lossy()}"
      :replace(codes) => "{answer.source} {phrase.utf8_lossy()}>{thai.encode(codes)}"
    })
    .join("; ")
}

test read_sheet {
  "phrase,answer"                         => ""
  "\u{feff}answer,note,phrase\r\n\r\n,\"\n\",x\r\n\"keep\",,ฤา\r\n" => "a:5 keeps ฤา"
  "phrase,answer\nฤาเเ,ฤๅ\nฤาแ,ฤๅ\nก,ข"   => "a:2 ฤาแ>ฤๅ; a:4 ก>ข"
  "phrase,answer\nฤาเเ,ฤๅ\nฤาแ,keep"      => "a:3: the phrase has a different answer at a:2"
  "phrase,answer\nก,ข\nก,ค"               => "a:3: the phrase has a different answer at a:2"
  "phrase,answer\nฤา,1"                   => "a:2: the row has no suggestion with that number"
  ""                                      => "a:1: there's no header row"
  "phrase,reply"                          => `a:1: expected one column "answer", and found 0`
  "phrase,answer,suggestions,suggestions" => `a:1: expected one column "suggestions", and found 2`
  "phrase,answer\nฤา"                     => "a:2: expected 2 cells, and found 1"
  "phrase,answer\nฤา,\"keep"              => "a:2: a quote is never closed"
}

expect read_sheet(concat(["phrase,answer\n", [u8(0xa1)], ","])) == "a:2: the text isn't UTF-8"

fn read_one(row: Str) -> Text { read_sheet("phrase,answer,suggestions\n{row}\n") }

test read_one {
  "ฤา,2,1 ก 2 ข"         => "a:2 ฤา>ข"
  "ฤา,1,2 ก 1 ข"         => "a:2 ฤา>ข"
  "ฤา,1,1 ๒"             => "a:2 ฤา>๒"
  "ฤา,๒ก,"               => "a:2 ฤา>๒ก"
  "ฤา,ฮ,"                => "a:2 ฤา>ฮ"
  "๒\u{e48},๒,"          => "a:2 ๒\u{e48}>๒"
  "ฯ\u{e48},ๅ,"          => "a:2 ฯ\u{e48}>ๅ"
  "\u{e48},1,1 drop"     => "a:2 \u{e48}>"
  "\u{e48}\u{e33},drop," => "a:2 \u{e48}\u{e33}>"
}

fn rows_with(mistake: Mistake) -> List<Text> {
  match mistake {
    :foreign_phrase => [",keep,", "ฤา ,keep,", "ฤาx,ก,", "\u{ec8},drop,"]
    :unknown_answer => ["ฤา, ,", "ฤา,Keep,", "ฤา,ก ข,", "ฤา,1.0,1 ก", "ฤา,-1,1 ก", "ฤา,1,1 x"]
    :no_suggestion => ["ฤา,0,1 ก", "ฤา,2,1 ก", "ฤา,1,1", "ฤา,1,1 ก ข", "ฤา,1,1 ก 1 ข", "ฤา,1,1 2 ก"]
    :flawed_answer => ["ฤา,ฤา,", "ฤา,เเ,", "ฤา,\u{e48},", "ฤา,1,1 เเ"]
    :dropped_letter => ["ฤา,drop,", "า\u{e48},drop,", "ฤา,1,1 drop"]
    :no_consonant => ["ฤา,๒,1 ก 2 ข", "บ้่านสวน,ๅ,", "ก,ฯ,", "๒ฮ,\u{e00},", "ฤา,๒,1 ๒"]
  }
}

test "any other answer is refused" {
  mistake = each(Mistake.all)
  for row in rows_with(mistake) { expect read_one(row) == "a:2: {mistake.message}" }
}
