import server/scenarios { Reply }
import ./kennel { add_dam, add_sire }
import ./society { ask, field, log_in, member_id, report, set_limits, sign_up, with_server }

with scenarios

test "a dam's matings belong to whoever owns her" {
  with_server(() => {
    (registrar, ann, bo) = (log_in("registrar"), sign_up("ann"), sign_up("bo"))
    rex = add_sire(registrar, "Rex", owner: bo)
    fly = add_dam(registrar, "Fly", owner: ann)
    expect ask(bo, rex, fly).status() == 403

    path = "/matings/{ask(ann, rex, fly).text_at("mating.id")}"
    expect ann.get(path).text_at("status") == "open" and bo.get(path).status() == 404
    expect ann.get("/matings").int_at("items.size") == 1
    expect bo.get("/matings").int_at("items.size") == 0

    _ = registrar.patch("/dogs/{fly}", field("owner", member_id(registrar, "bo")))
    expect ann.get(path).status() == 404 and bo.get(path).status() == 200
  })
}

fn ids_in(page: Reply) -> List<Text> {
  List.filled_by(page.int_at("items.size"), i => page.text_at("items.{i}.id"))
}

test "matings are listed from the newest, and a breeder's pages are filled with her own" {
  with_server(() => {
    (registrar, ann, bo) = (log_in("registrar"), sign_up("ann"), sign_up("bo"))
    ids = [ann, bo, ann, bo, ann].map(owner => {
      ask(owner, add_sire(registrar, "Rex"), add_dam(registrar, "Fly", owner)).text_at("mating.id")
    })

    first = ann.get("/matings?limit=2")
    second = ann.get("/matings?limit=2&from={first.text_at("next")}")
    expect ids_in(first) == [ids[4], ids[2]] and ids_in(second) == [ids[0]]
    expect second.json_at("next") == "null"
    expect ids_in(registrar.get("/matings")) == ids.reversed()
  })
}

test "a request that's repeated under its idempotency key gets the same approval" {
  with_server(() => {
    registrar = log_in("registrar")
    (rex, fly) = (add_sire(registrar, "Rex"), add_dam(registrar))
    client = registrar.with_header("idempotency-key", "once")
    (first, second) = (ask(client, rex, fly), ask(client, rex, fly))
    expect second.status() == 201 and second.body == first.body
  })
}

test "a seller who uses up a dam's quota doesn't keep her from ever breeding again" {
  set_time_limit(120s)
  with_server(() => {
    (registrar, ann, bo) = (log_in("registrar"), sign_up("ann"), sign_up("bo"))
    rex = add_sire(registrar, "Rex")
    fly = add_dam(registrar, "Fly", owner: ann)
    for _ in 0..1_000 {
      _ = report(ann, ask(ann, rex, fly).text_at("mating.id"), "2027-03-01", 0)
    }

    expect ask(ann, rex, fly).status() == 409
    _ = registrar.patch("/dogs/{fly}", field("owner", member_id(registrar, "bo")))
    approval = ask(registrar, rex, fly)
    expect approval.status() == 201
    set_limits(registrar, `{"min_gestation_days":0}`)
    expect report(bo, approval.text_at("mating.id"), "2027-03-01", 2).status() == 201
  })
}
