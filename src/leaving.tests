// Leaving before the finale, by quit, the end of the input or Ctrl-C. test/terminal.py tries real
// signals in a real terminal.
import random
import server/scenarios { HostProcess, becomes_true, start_command }
import ./main { printed, transcript, twelve_moves, with_program }
import ./neighbors { Neighbor }
import ./script { groups, option_for, options_to_replay, random_script }
import ./wording { about_bruno, goodbye, handover_prompt, hide, wipe, your_move }

type Leaving = quit | end_of_input | ctrl_c

test "every way of leaving, at any prompt of any game, prints only the wipe and the goodbye"
    with scenarios {
  set_time_limit(120s)
  seatings = Neighbor.all.map(you => List.filled(1, you)) + groups()
  seed = each(0..seatings.size)
  people = seatings[seed]
  script = random_script(seed, people)

  // The last prompt is tried too, since the finale would be next.
  var whim = random.stream(seed, 2)
  prompt = script.prompts[each(whim.below(script.prompts.size), script.prompts.size - 1)]
  next_line = script.input[prompt.typed..].cut('\n').0
  hiding = if people.size > 1 { "{wipe}\n" } else { "" }
  expected = "{script.output[..prompt.printed]}{hiding}{goodbye(options_to_replay(seed, people))}"
  with_program(() => {
    for leaving in Leaving.all {
      process = start_command("--seed {seed} --players {option_for(people)}")
      process.type_text(script.input[..prompt.typed])
      expect process.wait_for_exit(1s) is none
      match leaving {
        :quit => process.type_text("quit\n")
        :end_of_input => process.close_input()
        :ctrl_c => {
          // Without its Enter, the line that was being typed doesn't count.
          process.type_text(next_line)
          expect process.wait_for_exit(1s) is none
          process.signal(:int)
        }
      }

      expect process.wait_for_exit(100ms) == if leaving is :ctrl_c { 130 } else { 0 }
      expect process.stdout() == expected and process.stderr() == ""
    }
  })
}

test "leaving early reveals nothing" with scenarios {
  with_program(() => {
    inputs: List<Text> = [
      "",
      "quit\n" + twelve_moves,
      twelve_moves,
      twelve_moves + "quit\na\na\na\n",
    ]
    for input in inputs {
      expect transcript(input).ends_with(goodbye("--seed 7"))
      expect not transcript(input).contains("The washing comes in")
    }
  })
}

test "with several people, leaving at any prompt wipes the screen first" with scenarios {
  set_time_limit(120s)
  turns = "bruno\n1\n\ndov\n1\n\n".repeat(12)
  last_turn = turns + "bruno\nme\nme\nme\n\ndov\nme\nme\nme\n"
  stops: List<(Text, Text)> = [
    ("", handover_prompt(:bruno)),
    ("bruno\n", your_move),
    ("bruno\nnote\n", hide),
    ("bruno\nnote\n\n", handover_prompt(:dov)),
    (turns, handover_prompt(:bruno)),
    (turns + "bruno\nme\n", "Who does Dov love? (me, Cleo, Ada)"),
    (last_turn, hide),
  ]
  (input, prompt) = stops[each(0..stops.size)]
  leaving = each("", " QUIT \nbruno\n\n")
  with_program(() => {
    options = "--seed 7 --players bruno,dov"
    expect printed(options, input + leaving).ends_with("{prompt}\n{wipe}\n{goodbye(options)}")
  })
}

// Presses Ctrl-C once the program has printed `shown`, and returns what it prints after that.
fn printed_after_ctrl_c(process: HostProcess, shown: Str) -> Text {
  expect becomes_true(1s, () => process.stdout().ends_with(shown))
  expect process.wait_for_exit(1s) is none
  before = process.stdout()
  process.signal(:int)
  expect process.wait_for_exit(100ms) == 130 and process.stderr() == ""
  process.stdout()[before.size..]
}

test "Ctrl-C wipes Ada's turn, a handover or a question at dusk, and says goodbye" with scenarios {
  stops: List<(Text, Text)> = [
    ("ada\n", your_move),
    ("", handover_prompt(:ada)),
    ("ada\n1\n", hide),
    ("ada\n1\n\nbruno\n1\n\n".repeat(12) + "ada\n", about_bruno),
  ]
  (input, prompt) = stops[each(0..stops.size)]
  with_program(() => {
    process = start_command("--seed 7 --players ada,bruno")
    process.type_text(input)
    expect printed_after_ctrl_c(process, "{prompt}\n")
      == "{wipe}\n" + goodbye("--seed 7 --players ada,bruno")
  })
}

test "Ctrl-C after half a line gets no advice, and one person gets no wipe" with scenarios {
  with_program(() => {
    process = start_command("--seed 7")
    process.type_text("hau")
    expect printed_after_ctrl_c(process, "{your_move}\n") == goodbye("--seed 7")
  })
}
