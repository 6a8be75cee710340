// The terms that claims about a report use.
part of reports

spec fn adds_only_puppies(before: State, after: Studbook, mating: Mating, role: Int) -> Bool {
  every id: Text {
    after.row(id) == before.dogs.row(id)
      or (before.dogs.row(id) is none
        and after.row(id) is some(dog)
        and is_puppy(dog, mating, before, role))
  }
}

// `role` is that of the member who reports it.
spec fn is_puppy(dog: Dog, mating: Mating, state: State, role: Int) -> Bool {
  least_days = if role >= registrar_role { 0 } else { state.limits.min_gestation_days }
  is_of_mating(dog, mating, state.dogs)
    and dog.born.day_number() >= time.date(mating.approved_at).day_number() + least_days
}

// It has the mating's parents and its dam's owner, and can't breed yet.
spec fn is_of_mating(dog: Dog, mating: Mating, book: Studbook) -> Bool {
  dog.sire == some(mating.sire)
    and dog.dam == some(mating.dam)
    and book.row(mating.dam) is some(dam)
    and dog.owner == dam.owner
    and not dog.can_breed
}
