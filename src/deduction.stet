// Works out who probably loves whom, from a neighbor's evidence.
//
// For each suspect it follows every story that could be true: who they love, and which of their
// garments held notes. A story gains weight when the suspect's hauls would have helped those notes,
// and is dropped when a search contradicts it.
import ./clothesline { Garment, Line, shortest_way, window }
import ./courtyard { hauls, longest_haul }
import ./evidence { Evidence }
import ./game { notes_each }
import ./neighbors { Neighbor, possible_sweethearts }

// What a watcher assumes about how people play.
const chance_of_note = 0.6   // that a garment gets a note, while its owner has any
const chance_of_bluff = 0.3  // that a haul has nothing to do with the hauler's notes
const keenness = 4.0         // how strongly the other haulers prefer their best haul

// A note's prospects on its way, where 1 is at its window. No spot is more than two hauls from
// there.
const prospect_one_haul_away = 0.55
const prospect_two_hauls_away = 0.35

// This share of them is left outside a rival's window, where the note can be searched.
const share_if_exposed = 0.5

// How promising a note's position is, from 0 if it's off the line to 1 if it's at its window.
pub fn prospect(line: Line, garment: Garment, to: Neighbor) -> F64 {
  spot = line.find(garment) else return 0.0
  distance = shortest_way(spot, window(to)).abs()
  if distance == 0 { return 1.0 }

  nearness = if distance <= longest_haul { prospect_one_haul_away } else { prospect_two_hauls_away }
  is_exposed = garment.owner.rivals().any(rival => window(rival) == spot)
  if is_exposed { nearness * share_if_exposed } else { nearness }
}

data Story {
  sweetheart: Neighbor,
  holding_notes: List<Garment> = [],
  notes_written: Int = 0,
  weight: F64 = 1.0,
}

fn Story.after_pegging(self, garment: Garment) -> List<Story> {
  if @notes_written == notes_each { return [self] }
  with_note = Story {
    sweetheart: @sweetheart,
    holding_notes: @holding_notes + [garment],
    notes_written: @notes_written + 1,
    weight: @weight * chance_of_note,
  }

  [with_note, Story { ..self, weight: @weight * (1.0 - chance_of_note) }]
}

fn Story.appeal(self, line: Line) -> F64 {
  (keenness * @holding_notes.sum(garment => prospect(line, garment, @sweetheart))).exp()
}

// The chance that the suspect would have chosen this haul, if the story were true.
fn Story.chance_of_haul(self, from: Line, to: Line) -> F64 {
  all_appeal = hauls.sum(distance => @appeal(from.hauled(distance)))
  if_sincere = @appeal(to) / all_appeal
  chance_of_bluff / F64(hauls.size) + (1.0 - chance_of_bluff) * if_sincere
}

fn Story.note_in(self, garment: Garment) -> Neighbor? {
  if @holding_notes.has(garment) { @sweetheart } else { none }
}

fn stories_about(suspect: Neighbor, evidence: Evidence) -> List<Story> {
  var stories = suspect.rivals().map(sweetheart => Story { sweetheart })
  for turn, move in evidence.courtyard.moves {
    match move.deed {
      :pegged(garment) => if move.by == suspect {
        stories = stories.flat_map(story => story.after_pegging(garment))
      }
      :hauled(_) => for edit story in stories {
        if move.by == suspect {
          story.weight *= story.chance_of_haul(move.line_before, move.line_after)
        }

        arrived = move.line_after.outside(story.sweetheart)
        story.holding_notes.retain(garment => arrived != garment)
      }
      :searched(garment) => {
        if evidence.finding_on(turn) is some(finding) {
          stories.retain(
            story => story.note_in(garment) == finding.note_for or garment.owner != suspect
          )
        }

        for edit story in stories { story.holding_notes.retain(other => other != garment) }
      }
    }
  }

  stories
}

fn weight_of(stories: [Story], sweetheart: Neighbor) -> F64 {
  stories.sum(story => if story.sweetheart == sweetheart { story.weight } else { 0.0 })
}

// The stories about each neighbor. Here a story's weight is its chance of being true.
pub type Suspicions { stories: List<List<Story>> }

pub fn Suspicions.new(evidence: Evidence) -> Suspicions {
  stories = Neighbor.all.map(suspect => stories_about(suspect, evidence))
  Suspicions { stories: Neighbor.all.map(suspect => weighed_together(suspect, stories)) }
}

// No two neighbors share a sweetheart, so what points to one of them also tells against the others.
fn weighed_together(suspect: Neighbor, stories: [List<Story>]) -> List<Story> {
  var support = [0.0; 4]
  for deal in possible_sweethearts() {
    var weight = 1.0
    for other in suspect.rivals() { weight *= weight_of(stories[Int(other)], deal.of(other)) }
    support[Int(deal.of(suspect))] += weight
  }

  // The true story is never dropped, so the total is above zero.
  own = stories[Int(suspect)]
  total = own.sum(story => story.weight * support[Int(story.sweetheart)])
  own.map(story => Story { ..story, weight: story.weight * support[Int(story.sweetheart)] / total })
}

pub fn Suspicions.chance_of_love(self, admirer: Neighbor, sweetheart: Neighbor) -> F64 {
  weight_of(@stories[Int(admirer)], sweetheart)
}

// The chance that the garment now holds a note for `to`.
pub fn Suspicions.chance_of_note_in(self, garment: Garment, to: Neighbor) -> F64 {
  @stories[Int(garment.owner)].sum(story => if story.note_in(garment) == to {
    story.weight
  } else {
    0.0
  })
}

// A tie goes to the first in `rivals`. Any other order would change who wins some seeds' games.
pub fn Suspicions.likeliest_sweetheart(self, admirer: Neighbor) -> Neighbor {
  admirer.rivals().max_by(other => @chance_of_love(admirer, other))
    else panic("everyone has rivals")
}

// What `chance_of_love` would become if the admirer made this haul.
pub fn Suspicions.chance_after_haul(
  self,
  admirer: Neighbor,
  sweetheart: Neighbor,
  from: Line,
  to: Line,
) -> F64 {
  stories = @stories[Int(admirer)].map(story => {
    Story { ..story, weight: story.weight * story.chance_of_haul(from, to) }
  })

  weight_of(stories, sweetheart) / stories.sum(story => story.weight)
}
