import json
import tasks
import server/scenarios { anonymous, day, kill, move_clock, start }
import ./kennel { Kennel, add_dam, add_sire, approved_kennel }
import ./society {
  add_dog, ask, enter_puppy, extend, field, log_in, member_id, moment_at, report, set_limits,
  share_of, sign_up, with_server,
}

with scenarios

// Ann and the registrar both have to get this error, and the mating has to stay as it was.
fn Kennel.expect_refusal(self, days: Int, code: Str) {
  before = @shown().body
  for member in [@ann, @registrar] {
    refused = extend(member, @mating, days)
    expect refused.status() == 409 and refused.text_at("error") == code
    expect refused.text_at("message") != code and @shown().body == before
  }
}

test "an extension moves only the expiry, outlasts a kill, and counts until then" {
  with_server(() => {
    var kennel = approved_kennel()
    before = kennel.shown()
    expect before.int_at("extended_days") == 0

    kennel.go_to_day(100)
    reply = extend(kennel.ann, kennel.mating, 30)
    expect reply.status() == 200 and reply.text_at("status") == "open"
    expect reply.body
      == before.body
        .replace(before.json_at("expires_at"), json.encode(kennel.moment(150)))
        .replace(`"extended_days":0`, `"extended_days":30`)
    expect kennel.shown().body == reply.body
    expect kennel.ann.get("/matings").json_at("items.0") == reply.body

    kill()
    start([])
    expect kennel.ann.get("/matings").json_at("items.0") == reply.body

    kennel.go_to_day(149)
    expect share_of(kennel.ann, kennel.rex) == "3/100"
    kennel.go_to_day(150)
    expect kennel.shown().text_at("status") == "expired" and share_of(kennel.ann, kennel.rex) == "0"
  })
}

test "a breeder reports in the extra time, with gestation counted from the original approval" {
  with_server(() => {
    var kennel = approved_kennel()
    kennel.go_to_day(100)
    expect extend(kennel.ann, kennel.mating, 60).status() == 200

    kennel.go_to_day(140)
    expect report(kennel.ann, kennel.mating, kennel.date(135), 4).status() == 201
    expect share_of(kennel.ann, kennel.rex) == "1/50"
    kennel.expect_refusal(30, "already_reported")
  })
}

test "a mating is extended only once, whoever asks" {
  with_server(() => {
    var kennel = approved_kennel()
    kennel.go_to_day(1)
    expect extend(kennel.registrar, kennel.mating, 1).status() == 200
    kennel.expect_refusal(30, "already_extended")
    expect moment_at(kennel.shown(), "expires_at") == kennel.moment(121)

    kennel.go_to_day(130)
    kennel.expect_refusal(1, "already_extended")
  })
}

test "of two extensions that are sent at once, exactly one is made" {
  with_server(() => {
    kennel = approved_kennel()
    statuses = simulate(only: [], () => {
      tasks.map(
        [kennel.ann, kennel.registrar],
        member => extend(member, kennel.mating, 30).status(),
      )
    })

    expect statuses.sorted() == [200, 409]
    expect moment_at(kennel.shown(), "expires_at") == kennel.moment(150)
  })
}

test "an extension is a whole number of days from 1 to 60" {
  with_server(() => {
    kennel = approved_kennel()
    bodies = ["0", "61", "-1", "1.5", "null", `"30"`, "true"].map(days => `{"days":` + days + "}")
    for body in bodies + ["\{}"] {
      expect kennel.ann.post("/matings/{kennel.mating}/extend", body).status() == 400
    }

    expect kennel.shown().int_at("extended_days") == 0
  })
}

test "the only breeder who extends a mating is its dam's present owner" {
  with_server(() => {
    Kennel { registrar, ann, fly, mating, .. } = approved_kennel()
    bo = sign_up("bo")
    expect extend(bo, mating, 30).status() == 404
    expect extend(anonymous(), mating, 30).status() == 401
    expect extend(ann, "unknown", 30).status() == 404

    _ = registrar.patch("/dogs/{fly}", field("owner", member_id(registrar, "bo")))
    expect extend(ann, mating, 30).status() == 404
    expect extend(bo, mating, 30).status() == 200
  })
}

test "both dogs need can_breed for an extension" {
  is_sire = each(true, false)
  with_server(() => {
    kennel = approved_kennel()
    path = "/dogs/{if is_sire { kennel.rex } else { kennel.fly }}"
    _ = kennel.registrar.patch(path, `{"can_breed":false}`)
    kennel.expect_refusal(30, "cannot_breed")

    _ = kennel.registrar.patch(path, `{"can_breed":true}`)
    expect extend(kennel.ann, kennel.mating, 30).status() == 200
  })
}

test "an open mating has kept its place, so new limits don't stop its extension" {
  with_server(() => {
    Kennel { registrar, ann, mating, .. } = approved_kennel()
    set_limits(registrar, `{"max_recent_litters":0,"max_share_percent":1,"expected_litter_size":9}`)
    reply = extend(ann, mating, 30)
    expect reply.status() == 200 and reply.int_at("expected_puppies") == 6
  })
}

test "if a clock that's set back gives a dam two open matings, neither is extended" {
  with_server(() => {
    var kennel = approved_kennel()
    kennel.go_to_day(120)
    second = ask(kennel.ann, kennel.otto, kennel.fly).text_at("mating.id")
    move_clock(-1h)
    kennel.expect_refusal(30, "open_mating")
    expect extend(kennel.ann, second, 30).text_at("error") == "open_mating"
  })
}

test "an expired mating is open again if its new expiry is in the future" {
  with_server(() => {
    var kennel = approved_kennel()
    kennel.go_to_day(130)
    Kennel { ann, rex, mating, .. } = kennel
    expect kennel.shown().text_at("status") == "expired" and share_of(ann, rex) == "0"
    kennel.expect_refusal(10, "expired")
    expect kennel.shown().int_at("extended_days") == 0

    reply = extend(ann, mating, 11)
    expect reply.status() == 200 and reply.text_at("status") == "open"
    expect moment_at(reply, "expires_at") == kennel.moment(131) and share_of(ann, rex) == "3/100"
    expect report(ann, mating, kennel.date(128), 2).status() == 201
  })
}

test "a mating isn't reopened while its dam has another, and the first reason is the one given" {
  with_server(() => {
    var kennel = approved_kennel()
    kennel.go_to_day(125)
    Kennel { registrar, ann, rex, otto, fly, mating, .. } = kennel
    expect ask(ann, otto, fly).status() == 201
    kennel.expect_refusal(30, "open_mating")
    expect kennel.shown().text_at("status") == "expired"

    set_limits(registrar, `{"max_recent_litters":0}`)
    kennel.expect_refusal(30, "open_mating")
    _ = registrar.patch("/dogs/{rex}", `{"can_breed":false}`)
    kennel.expect_refusal(30, "cannot_breed")
    kennel.expect_refusal(5, "expired")
    expect report(registrar, mating, kennel.date(100), 0).status() == 201
    kennel.expect_refusal(5, "already_reported")
  })
}

// Each of these leaves Rex room for exactly one litter of six.
const tight_limits: List<Text> = [
  `{"max_recent_litters":1}`,
  `{"max_lifetime_litters":1}`,
  `{"max_share_percent":3}`,
]

test "a mating isn't reopened while another has its place" {
  limit = each(tight_limits)
  with_server(() => {
    var kennel = approved_kennel()
    set_limits(kennel.registrar, limit)
    kennel.go_to_day(125)
    Kennel { registrar, ann, rex, mating, .. } = kennel
    other = ask(registrar, rex, add_dam(registrar, "Gem")).text_at("mating.id")
    kennel.expect_refusal(30, "over_limit")
    expect share_of(ann, rex) == "3/100"

    expect report(registrar, other, kennel.date(125), 0).status() == 201
    expect extend(ann, mating, 30).status() == 200
  })
}

test "of an extension and a request that race for a stud's last litter, exactly one gets it" {
  with_server(() => {
    registrar = log_in("registrar")
    set_limits(registrar, `{"max_recent_litters":1,"approval_days":1}`)
    (rex, gem) = (add_sire(registrar, "Rex"), add_dam(registrar, "Gem"))
    mating = ask(registrar, rex, add_dam(registrar, "Fly")).text_at("mating.id")
    move_clock(day)
    statuses = simulate(only: [], () => {
      tasks.all(
        () => extend(registrar, mating, 30).status(),
        () => ask(registrar, rex, gem).status(),
      )
    })

    expect statuses is (200, 409) | (409, 201)
  })
}

test "an expired mating is judged at the size that it was approved with" {
  size = each(1, 50)
  with_server(() => {
    var kennel = approved_kennel()
    kennel.go_to_day(125)
    set_limits(kennel.registrar, json.object().put("expected_litter_size", size).finish())
    set_limits(kennel.registrar, `{"max_share_percent":2.99}`)
    kennel.expect_refusal(30, "over_limit")

    set_limits(kennel.registrar, `{"max_share_percent":3}`)
    expect extend(kennel.ann, kennel.mating, 30).int_at("expected_puppies") == 6
  })
}

test "a mating isn't reopened once its litter has been registered by hand" {
  (born, sire) = (each(-1, 0, 123), each(0..3))
  with_server(() => {
    var kennel = approved_kennel()
    kennel.go_to_day(125)
    Kennel { registrar, ann, rex, otto, fly, mating, .. } = kennel
    sires: List<Text?> = [rex, otto, none]
    puppy = add_dog(registrar, "Pup", :male, kennel.date(born), sires[sire], fly)
    if born >= 0 {
      kennel.expect_refusal(30, "litter_exists")
      expect registrar.delete("/dogs/{puppy}").status() == 204
    }

    expect extend(ann, mating, 30).status() == 200
  })
}

test "a mating isn't reopened once a later one has a litter, by the same male or another" {
  is_renewal = each(true, false)
  with_server(() => {
    var kennel = approved_kennel()
    kennel.go_to_day(125)
    Kennel { registrar, ann, rex, otto, fly, .. } = kennel
    later = ask(ann, if is_renewal { rex } else { otto }, fly).text_at("mating.id")
    expect report(registrar, later, kennel.date(125), 2).status() == 201
    kennel.expect_refusal(30, "litter_exists")
  })
}

test "a dam's last litter bars a reopening only if it was born on the day of the approval" {
  born = each(59, 60)
  with_server(() => {
    var kennel = approved_kennel()
    kennel.go_to_day(60)
    expect report(kennel.ann, kennel.mating, kennel.date(born), 2).status() == 201
    kennel.mating = ask(kennel.ann, kennel.rex, kennel.fly).text_at("mating.id")

    kennel.go_to_day(185)
    if born == 60 {
      kennel.expect_refusal(30, "litter_exists")
    } else {
      expect extend(kennel.ann, kennel.mating, 30).status() == 200
    }
  })
}

test "a mating isn't reopened once its dam has whelped by another male, however that's entered" {
  (has_puppy_by_hand, reported) = (each(true, false), each(4, 0))
  with_server(() => {
    var kennel = approved_kennel()
    kennel.go_to_day(121)
    Kennel { rex, otto, fly, mating, .. } = copy kennel
    if has_puppy_by_hand {
      expect enter_puppy(kennel.registrar, kennel.date(63), otto, fly).status() == 201
    }

    later = ask(kennel.ann, otto, fly).text_at("mating.id")
    kennel.go_to_day(178)
    expect report(kennel.ann, later, kennel.date(177), reported).status() == 201
    if has_puppy_by_hand or reported > 0 {
      kennel.expect_refusal(60, "litter_exists")
      expect kennel.shown().text_at("status") == "expired" and share_of(kennel.ann, rex) == "0"
    } else {
      expect extend(kennel.ann, mating, 60).status() == 200
    }
  })
}
