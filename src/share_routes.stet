// Each dog's litters and share of recent births, which every member may read.
import error
import json { Json }
import server/http { Request, SignedIn }
import server/verbs { Verbs }
import ./census { Census }
import ./fraction { FourPlaces, Fraction }
import ./paging { PageSize }
import ./state { database }

pub fn add_routes(edit router: http.Router<Text>) {
  router.read("GET /shares", rank)
  router.read("GET /shares/:id", show)
}

pub data Share is Json { exact: Text, percent: FourPlaces }

pub fn Share.new(share: Fraction) -> Share {
  Share { exact: share.exact_text(), percent: share.percent() }
}

data Standing is Json {
  id: Text,
  name: Text,
  credited_births: Text,
  share: Share,
  is_historic: Bool,
  is_over_share_limit: Bool,
  recent_litters: Int,
  lifetime_litters: Int,
}

fn Standing.new(breed: Census, dog: Size) -> Standing {
  share = breed.tally.share(dog, breed.limits.min_births)
  is_historic = breed.tally.is_historic[dog]
  Standing {
    id: breed.entries[dog].id,
    name: breed.entries[dog].dog.name,
    credited_births: breed.tally.out_of(breed.tally.credits[dog], 1).exact_text(),
    share: Share(share),
    is_historic,
    is_over_share_limit: not is_historic and share.exceeds(breed.limits.max_share()),
    recent_litters: breed.tally.recent_litters[dog],
    lifetime_litters: breed.tally.lifetime_litters[dog],
  }
}

// A Bool in a query would also take other spellings, such as 1.
type TrueOrFalse = Text where it == "true" or it == "false", "must be true or false"

data Top { limit: PageSize = paging.usual_size, historic: TrueOrFalse? = none }
Top is http.Query { null_is_none = false }

data Ranking is Json { births: Int, dogs: List<Standing> }

fn rank(_: SignedIn<Text>, request: Request, top: Top) -> Ranking {
  now = Clock.now()
  database.read(request, state => {
    breed = Census(state, now)
    var ranked = breed.tally.ranking()
    if top.historic is some(wanted) {
      ranked.retain(dog => breed.tally.is_historic[dog] == (wanted == "true"))
    }

    Ranking {
      births: breed.tally.births,
      dogs: ranked.first_items(top.limit).map(dog => Standing(breed, dog)),
    }
  })
}

fn show(_: SignedIn<Text>, request: Request, id: Str) -> Standing {
  now = Clock.now()
  database.read(request, state => {
    breed = Census(state, now)
    Standing(breed, error.found(breed.position(id)))
  })
}
