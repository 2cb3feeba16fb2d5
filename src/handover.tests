// Passing the keyboard between private turns.
import random
import server/scenarios { becomes_true, start_command }
import ./main { printed, try_every_haul, typed_by_four, with_program }
import ./neighbors { possible_sweethearts }
import ./transcripts { saved_transcript }
import ./wording { handover_prompt, hide, wipe }

test "a turn isn't shown until its name is typed, or wiped until Enter" with scenarios {
  with_program(() => {
    process = start_command("--seed 7 --players cleo,dov")
    opening = "NOTES ON THE CLOTHESLINE\n\n{handover_prompt(:cleo)}\n"
    expect becomes_true(1s, () => process.stdout() == opening)
    process.type_text("cleo\nnote\n")
    expect becomes_true(1s, () => process.stdout().ends_with("You peg up a shirt.\n{hide}\n"))
    process.type_text("\n")
    expect becomes_true(
      1s,
      () => process.stdout().ends_with("{hide}\n{wipe}\n{handover_prompt(:dov)}\n"),
    )
    process.close_input()
    expect process.wait_for_exit(1s) == 0
  })
}

test "four people stumble through their handovers, and Dov reads Ada's note" with scenarios {
  input = "\nlook\na\nbruno\n ADA \nhaul 4\nnote\nsearch\nc\nnote\nBruno\n-3\n\n"
    + "cleo\ndecoy\n\ndov\nsearch\n\nada\n"
  with_program(() => {
    output = printed("--seed 2 --players ada,bruno,cleo,dov", input)
    screens = output.split_text("{wipe}\n").list()
    expect screens[0].count(handover_prompt(:ada)) == 5
      and screens[1].count(handover_prompt(:bruno)) == 3
    expect screens[3].ends_with("  * A note! Ada is in love with Bruno.\n{hide}\n")
    expect screens[4].contains("  * Your note was in it! It has been read, and will never arrive.")
    expect output == saved_transcript("stumbling_handovers")
  })
}

test "between turns, try is a line like any other" with scenarios {
  input = "try 1\nada\ntry -1\ndecoy\ntry 1\ntry -2\ndov\ntry +1\nquit\n"
  with_program(() => {
    output = printed("--seed 4 --players ' Dov , ada'", input)
    expect output.contains("{handover_prompt(:ada)}\n{handover_prompt(:ada)}\n")
    expect output.contains("{hide}\n{wipe}\n{handover_prompt(:dov)}\n{handover_prompt(:dov)}\n")
    expect output == saved_transcript("try_between_turns")
  })
}

// What's on the screen before the finale, apart from the private turns of your rivals.
fn seen_by(you: Neighbor, output: Str) -> List<Text> {
  screens = output.split_text("{wipe}\n").list()
  screens[..screens.size - 1].map(screen => {
    if screen.contains(handover_prompt(you)) {
      "{screen}"
    } else {
      "{screen.cut_text("your name.\n").0}"
    }
  })
}

test "nothing that I see before the finale depends on my rivals' loves, notes or answers"
    with scenarios {
  set_time_limit(120s)
  you = each(Neighbor.all)
  deals = List.filled_by(60, seed => {
    var rng = random.new(seed)
    possible_sweethearts()[rng.below(9)]
  })

  other_seed = deals.find_where(deal => deal != deals[0] and deal.of(you) == deals[0].of(you))
    else panic("no seed gives another deal with the same sweetheart")

  // Everyone pegs up a garment in the first round. In the other game, only yours holds a note.
  // After that, everyone tries each haul before they make one.
  hauling = "1 2 -1 1 3 -2 1 1 2 2 3 ".repeat(4)
  turns = hauling.words().map(distance => "{try_every_haul}{distance}")
  hauls = turns.map(turn => turn[..])
  pegging = Neighbor.all.map(mover => if mover == you { "note" } else { "decoy" })
  answers = ["dov\nb\nb", "dov\na\ndov", "a\nb\na", "cleo\na\nb"]
  other_answers = Neighbor.all.map(who => if who == you { answers[Int(you)] } else { "me\nme\nme" })
  with_program(() => {
    everyone = "--players ada,bruno,cleo,dov"
    one = printed("--seed 0 {everyone}", typed_by_four(List.filled(4, "note") + hauls, answers))
    other = printed("--seed {other_seed} {everyone}", typed_by_four(pegging + hauls, other_answers))
    expect one.contains("The washing comes in") and other.contains("The washing comes in")
    expect seen_by(you, one) == seen_by(you, other)
  })
}
