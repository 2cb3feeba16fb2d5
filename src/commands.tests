import ./wording { cleo_hint, dov_hint, not_a_choice }

test "each move has a long and a short form" {
  expect parse_command(each("note", "n", "peg note", "  NOTE ")) == :act(:peg_note)
  expect parse_command(each("decoy", "d", "peg\tdecoy")) == :act(:peg_decoy)
  expect parse_command(each("search", "s")) == :act(:search)
  expect parse_command(each("haul 2", "haul +2", "h 2", "+2", "2")) == :act(:haul(2))
  expect parse_command(each("haul -3", "-3")) == :act(:haul(-3))
}

test "a haul needs one distance that's in range" {
  line = each("haul", "haul 0", "haul 4", "-4", "haul far", "haul 1 2", "haul 99999999999999999999")
  expect parse_command(line) fails :bad_distance
}

test "try takes a haul's distances, in any case and spacing" {
  expect parse_command(each("try 2", "try +2", "Try\t2")) == :try_haul(2)
  expect parse_command("  TRY   -3 ") == :try_haul(-3)
}

test "try needs one distance that's in range, and has advice of its own" {
  rest = each("", "0", "+4", "-4", "far", "1 2", "haul 1", "+ 1", "99999999999999999999")
  expect parse_command("try {rest}") fails :bad_try
}

test "anything else is unknown" {
  expect parse_command(each("", "peg", "note bruno", "é", "try2", "t 2")) fails :unknown_word
}

test "each refusal says what's in the way" {
  expect explain(:peg_taken).contains("already hangs outside your window")
  expect explain(:basket_empty).contains("no garments left")
  expect explain(:no_notes_left).contains("no notes left")
}

test "a neighbor is named in full, or by any initial but c and d" {
  expect parse_answer(each("Cleo", " CLEO "), :ada, :bruno) == :guess(:cleo)
  expect parse_answer(each("me", "ada", "a"), :ada, :bruno) == :guess(:ada)
  expect parse_answer(each("bruno", " b "), :ada, :cleo) == :guess(:bruno)
  expect parse_answer(each("dov", " DOV "), :ada, :bruno) == :guess(:dov)
  expect parse_answer(each("", "cl", "zed", " c ", "C", " d ", "D"), :ada, :bruno) is not :guess(_)
}

test "me is whoever is answering, and c is still nobody" {
  you = each(Neighbor.all)
  rival = Neighbor.all[(Int(you) + each(1..4)) % 4]
  expect parse_answer(" Me ", you, rival) == :guess(you)
  expect (parse_answer("a", you, rival) == :guess(:ada)) == (rival != :ada)
  expect parse_answer("c", you, rival) is :aside(:clues, _)
}

test parse_answer {
  "c", :ada, :bruno     => :aside(:clues, cleo_hint)
  "c", :ada, :cleo      => :aside(:clues, none)
  "c", :cleo, :ada      => :aside(:clues, none)
  "clues", :ada, :bruno => :aside(:clues, none)
  "d", :ada, :bruno     => :mistake(dov_hint)
  "d", :ada, :dov       => :mistake(not_a_choice)
  "d", :dov, :ada       => :mistake(not_a_choice)
  "decoy", :ada, :bruno => :mistake(not_a_choice)
  "bruno", :ada, :bruno => :mistake(not_a_choice)
}

expect help(:ada).starts_with("You are Ada. You, Bruno, Cleo and Dov share one looped")
expect help(:cleo).starts_with("You are Cleo. You, Dov, Ada and Bruno share one looped")
expect help(:ada).ends_with("\nThese don't take a turn: try N, look, clues, help, quit.")
