// Returns the remaining tokens, with each figure in brackets where its phrase was.
fn separated(text: Str) -> Text {
  found = set_aside(text)
  var words = found.rest.map(token => copy text[token.span.start..token.span.end])
  for acreage in reverse found.acreages {
    written = text[acreage.span.start..acreage.span.end]
    words.insert(acreage.at, if acreage.comes_last { "[{written} last]" } else { "[{written}]" })
  }

  words.join(" ").trim()
}

test separated {
  "NE containing 160 acres"                               => "NE [160 last]"
  "NE, AND CONTAINING 1,280.5 ACRES, MORE OR LESS."       => "NE [1,280.5 last] ."
  "NE & containing\n160 acres more\nor less;"             => "NE [160 last] ;"
  "NE, containing 160 acres, SW and containing 320 acres" => "NE [160] , SW [320 last]"
  "NE containing 160 acres less NE NE"                    => "NE [160] less NE NE"
  "NE containing 160 acres more or less and except NE NE" => "NE [160] and except NE NE"
  "NE containing 160 acres more or except NE NE"          => "NE [160] more or except NE NE"
  "NE containing 1.99999999999999999999 acres"            => "NE [1.99999999999999999999 last]"
}

// What's left for the parser.
test separated {
  "NE,, containing 160 acres"                => "NE , , [160 last]"
  "NE plus containing 160 acres"             => "NE plus [160 last]"
  "NE, containing 160"                       => "NE , containing 160"
  "NE, containing acres"                     => "NE , containing acres"
  "NE, containing 1, 280 acres"              => "NE , containing 1 , 280 acres"
  "NE containing 1 acres containing 2 acres" => "NE [1] containing 2 acres"
  "1S 2W, Containing County"                 => "1 S 2 W , Containing County"
}
