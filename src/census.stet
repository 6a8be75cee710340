// The breed as it stands at one moment. No share is ever stored: each request takes a new census,
// so nothing has to be updated when a parent is corrected, a birth stops being recent or an
// approval expires.
import time
import ./dogs { Entry, Studbook }
import ./limits { Limits }
import ./matings { Mating }
import ./pedigree { Litter, Parents, Pedigree }
import ./state { State }
import ./tally { Birth, Tally }

pub type Census {
  pub readonly entries: List<Entry>,  // oldest first, which puts parents before their puppies
  pub readonly tally: Tally,
  pub readonly limits: Limits,
  positions: Map<Text, Size>,
  gathered: ProofOnly<Gathered>,
}

// What the tally was made from.
spec data Gathered {
  births: List<Birth>,
  open: Map<Text, Mating>,
  expected: List<Litter>,
  retired: List<Size>,
}

pub fn Census.new(state: State, now: Moment) -> Census {
  claim result.is_of(state, now)

  Listing { entries, positions, births } = take read_studbook(state.dogs)
  today = time.date(now)
  recent = births.filter(birth => state.limits.is_recent(birth.day, today))
  open = matings.open_at(state.matings, now)
  expected = open.values().map(mating => {
    Litter {
      parents: parents_at(positions, mating.sire, mating.dam),
      size: mating.expected_puppies,
    }
  })

  retired = find_retired(entries, state.limits, today)
  Census {
    entries,
    tally: Tally(Pedigree(births.map(birth => birth.parents)), recent, births, expected, retired),
    limits: state.limits,
    positions,
    gathered: proof_only(Gathered { births, open, expected, retired }),
  }
}

// The tally is of the stored data: each dog is one birth, under the parents that it has now, and
// each open mating is one litter, of the pair and the size that were approved.
pub spec fn Census.is_of(self, state: State, now: Moment) -> Bool {
  Gathered { births, open, expected, retired } = @gathered
  first_day = time.date(now).day_number() - state.limits.recent_days + 1
  @limits == state.limits
    and lists_dogs(@entries, @positions, state.dogs)
    and are_births_of(births, @entries)
    and @tally.tree.parents == births.map(birth => birth.parents)
    and matings.lists_open(open, state.matings, now)
    and expected.size == open.size
    and every i, mating in open.values() {
      are_parents(expected[i].parents, mating.sire, mating.dam, @entries)
        and expected[i].size == mating.expected_puppies
    }
    and lists_retired(retired, @entries, state.limits, time.date(now))
    and @tally.is_of(
      births.filter(birth => birth.day.day_number() >= first_day),
      births,
      expected,
      retired,
    )
}

pub proof fn finds_close_kin(breed: Census, state: State, now: Moment, a: Size, b: Size) {
  require breed.is_of(state, now), a < breed.entries.size, b < breed.entries.size
  claim if dogs.are_close_kin(state.dogs, breed.entries[a].id, breed.entries[b].id) {
    breed.tally.tree.are_close_kin(a, b)
  }
}

// Each dog in the studbook has one entry, which is at its position, and there are no others.
spec fn lists_dogs(entries: [Entry], positions: Map<Text, Size>, book: Studbook) -> Bool {
  every id: Text { positions.has(id) == (book.row(id) is not none) }
    and every id, at in positions { entries.get(at)?.id == id }
    and every at, entry in entries {
      book.row(entry.id) == entry.dog and positions.get(entry.id) == at
    }
}

spec fn are_births_of(births: [Birth], entries: [Entry]) -> Bool {
  births.size == entries.size and every at, entry in entries {
    births[at].day == entry.dog.born
      and are_parents(births[at].parents, entry.dog.sire, entry.dog.dam, entries)
  }
}

spec fn are_parents(parents: Parents, sire: Text?, dam: Text?, entries: [Entry]) -> Bool {
  is_position_of(parents.sire, sire, entries) and is_position_of(parents.dam, dam, entries)
}

spec fn is_position_of(position: Size?, id: Text?, entries: [Entry]) -> Bool {
  at = position else return id is none
  at < entries.size and id == some(entries[at].id)
}

spec fn lists_retired(retired: [Size], entries: [Entry], caps: Limits, today: time.Date) -> Bool {
  every at, entry in entries {
    retired.has(at)
      == (not entry.dog.can_breed
        and caps.historic_after_days is some(days)
        and entry.dog.born.day_number() + days <= today.day_number())
  }
}

fn find_retired(entries: [Entry], caps: Limits, today: time.Date) -> List<Size> {
  claim lists_retired(result, entries, caps, today)

  var retired = List<Size>()
  for at, entry in entries {
    if not entry.dog.can_breed and caps.is_long_ago(entry.dog.born, today) { retired.push(at) }
  }

  retired
}

data Listing { entries: List<Entry>, positions: Map<Text, Size>, births: List<Birth> }

fn read_studbook(book: Studbook) -> Listing {
  claim lists_dogs(result.entries, result.positions, book)
  claim are_births_of(result.births, result.entries)

  var entries = List<Entry>(), positions = Map<Text, Size>(), births = List<Birth>()
  var rows = book.all().to_list()
  rows.sort_by_int(((_, dog)) => dog.born.day_number())
  spec sorted = rows
  proof permutation_distinct(rows, book.entries(), row => row.0)
  prove rows.all_distinct(row => row.0)
  for done, (id, dog) in take rows {
    invariant entries.size == done and every at in 0..done {
      entries[at].id == sorted[at].0 and entries[at].dog == sorted[at].1
    }

    invariant every key, at in positions { entries.get(at)?.id == key }
    invariant every at, entry in entries { positions.get(entry.id) == at }
    invariant are_births_of(births, entries)

    births.push(Birth { day: dog.born, parents: parents_at(positions, dog.sire, dog.dam) })
    positions[id] = entries.size
    entries.push(Entry { id, dog })
  }

  Listing { entries, positions, births }
}

fn parents_at(positions: Map<Text, Size>, sire: Text?, dam: Text?) -> Parents {
  Parents {
    sire: sire.map(id => positions.get(id) else panic("a sire is older than his puppy")),
    dam: dam.map(id => positions.get(id) else panic("a dam is older than her puppy")),
  }
}

pub fn Census.position(self, id: Str) -> Size? { @positions.get(id) }

pub fn Census.breeding_males(self) -> List<Size> {
  claim every at in result {
    @entries.get(at) is some(entry) and entry.dog.sex == :male and entry.dog.can_breed
  }

  var males = List<Size>()
  for position, entry in @entries {
    if entry.dog.sex is :male and entry.dog.can_breed { males.push(position) }
  }

  males
}
