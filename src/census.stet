// The breed as it stands at one moment. No share is ever stored: each request takes a new census,
// so nothing has to be updated when a parent is corrected, a birth stops being recent or an
// approval expires.
import time
import ./dogs { Dog }
import ./limits { Limits }
import ./matings
import ./pedigree { Litter, Parents, Pedigree }
import ./state { State }
import ./tally { Birth, Tally }

pub data Entry { id: Text, dog: Dog }

pub type Census {
  pub readonly entries: List<Entry>,  // oldest first, which puts parents before their puppies
  pub readonly tally: Tally,
  pub readonly limits: Limits,
  positions: Map<Text, Size>,
}

pub fn Census.new(state: State, now: Moment) -> Census {
  var entries = List<Entry>(), positions = Map<Text, Size>(), parentage = List<Parents>()

  var births = List<Birth>()
  for row in state.dogs.all_by(it => it.born) {
    entry = Entry { id: row.key(), dog: row.value() }
    parents = parents_at(positions, entry.dog.sire, entry.dog.dam)
    parentage.push(parents)
    births.push(Birth { day: entry.dog.born, parents })
    positions[entry.id] = entries.size
    entries.push(entry)
  }

  today = time.date(now)
  recent = births.filter(birth => state.limits.is_recent(birth.day, today))
  expected = matings.open_at(state.matings, now).map(mating => {
    Litter {
      parents: parents_at(positions, mating.sire, mating.dam),
      size: mating.expected_puppies,
    }
  })

  Census {
    entries,
    tally: Tally(Pedigree(parentage), recent, births, expected),
    limits: state.limits,
    positions,
  }
}

fn parents_at(positions: Map<Text, Size>, sire: Text?, dam: Text?) -> Parents {
  Parents {
    sire: sire.map(id => positions.get(id) else panic("a sire is older than his puppy")),
    dam: dam.map(id => positions.get(id) else panic("a dam is older than her puppy")),
  }
}

pub fn Census.position(self, id: Str) -> Size? { @positions.get(id) }

pub fn Census.breeding_males(self) -> List<Size> {
  var males = List<Size>()
  for position, entry in @entries {
    if entry.dog.sex is :male and entry.dog.can_breed { males.push(position) }
  }

  males
}
