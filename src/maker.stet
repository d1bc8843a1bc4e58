// Invents a result, writes clues until the solver can find it, and prunes them.
//
// A clue is only kept with a rival: another table that fits all the other clues. That the solver is
// stuck without a clue isn't enough, since the others may still settle the table in a way that it
// can't see. Such a clue is dropped too, and new ones are written in its place.
import random { Rng }
import ./race { Clue, Item, Relation, Shape, Table, places_category }
import ./rivals { find_rival }
import ./solver

// A clue that takes more guesses than this to justify is quicker to replace.
const guesses_per_rival = 200

// For each clue, `rivals` has a table that fits all the others.
pub data Draft { answer: Table, clues: List<Clue>, rivals: List<Table> }

data Candidate { clue: Clue, rival: Table? = none }

type Maker { shape: Shape, answer: Table, rng: Rng, candidates: List<Candidate> = [] }

pub fn draft(shape: Shape, seed: u64) -> Draft {
  var rng = random.new(seed)
  answer = invent_result(shape, edit rng)
  var maker = Maker { shape, answer, rng }
  var round: Size = 0
  loop {
    maker.write_clues(round)
    maker.prune()
    unneeded = maker.find_rivals() else break
    _ = maker.candidates.remove(unneeded)
    round += 1
  }

  maker.rng.shuffle(edit maker.candidates)
  rivals = maker.candidates.map(each => each.rival else panic("every clue has a rival"))
  Draft { answer, clues: maker.clues(), rivals }
}

fn invent_result(shape: Shape, edit rng: Rng) -> Table {
  in_order: List<Size> = List.filled_by(shape.runners, place => place)
  var places = List.filled(shape.categories, in_order)
  for category in 1..shape.categories { rng.shuffle(edit places[category]) }
  Table { places }
}

fn Maker.clues(self) -> List<Clue> { @candidates.map(each => each.clue) }

fn Maker.clues_without(self, at: Size) -> List<Clue> {
  var clues = @clues()
  _ = clues.remove(at)
  clues
}

// Adds true clues until the solver finishes. Each has to get it further than it was.
fn Maker.write_clues(edit self, round: Size) {
  var progress = solver.solve(@shape, @clues())
  while not progress.is_finished() {
    clue = @propose(round) else continue
    before = progress.deductions.size
    progress.run(@clues() + [clue]) catch _ { panic("true clues can't contradict each other") }
    if progress.deductions.size == before { continue }

    for edit each in @candidates {
      if each.rival is some(rival) and not rival.fits(clue) { each.rival = none }
    }

    @candidates.push(Candidate { clue })
  }
}

// How often each kind of clue is tried. Giving a pair away is dull, so it starts out rare. But it's
// the kind that the solver makes full use of, so trying it more each round helps large puzzles
// settle.
fn weight(relation: Relation, round: Size) -> F64 {
  match relation {
    :same => 0.3 + F64(round) / 20.0
    :different => 9.0
    :somewhere_ahead => 5.0
    :immediately_ahead => 2.0
    :next_to => 4.0
  }
}

// A random clue that's true of the answer, or none if this try came to nothing.
fn Maker.propose(edit self, round: Size) -> Clue? {
  relation = Relation.all[try @rng.weighted(Relation.all.map(each => weight(each, round)))]
  entries = @shape.entries()
  first = try @rng.choice(entries)

  var partners = copy entries
  if relation is :same | :different {
    partners.append(@shape.items_in(places_category))
    partners.retain(item => item.category != first.category)
  }

  @rng.choice(
    partners.map(second => Clue { first, relation, second }).filter(clue => @answer.fits(clue))
  )
}

// Drops each clue that the solver can finish without.
fn Maker.prune(edit self) {
  // What can't go together is the weakest kind of clue. It's tried last, or little of it would be
  // left.
  @rng.shuffle(edit @candidates)
  @candidates.sort_by(each => each.clue.relation != :different)
  for at in reverse 0..@candidates.size {
    if @candidates[at].rival is none and solver.solve(@shape, @clues_without(at)).is_finished() {
      _ = @candidates.remove(at)
    }
  }
}

// Finds the rivals that are missing. Returns the position of a clue that it found none for.
fn Maker.find_rivals(edit self) -> Size? {
  for at in 0..@candidates.size {
    if @candidates[at].rival is not none { continue }
    rival = find_rival(@shape, @clues_without(at), @answer, guesses_per_rival) else return at
    @candidates[at].rival = rival
  }

  none
}
