import server/scenarios
import ./kennel { add_dam, add_popular_rex }
import ./society { add_dog, ask, log_in, set_limits, share_of, sign_up, trial, with_server }

with scenarios

test "a trial names the overused ancestors, the worst first, and reserves nothing" {
  with_server(() => {
    registrar = log_in("registrar")
    set_limits(registrar, `{"max_share_percent":3.5}`)
    champion = add_dog(registrar, "Champion", :male, "2010-01-01")
    daughter = add_dog(registrar, "Daughter", :female, "2015-01-01", sire: champion)
    son = add_dog(registrar, "Son", :male, "2018-01-01", champion, daughter)

    tried = trial(sign_up("ann"), son, daughter)
    expect tried.status() == 200 and tried.text_at("verdict") == "refuse"

    // Each of six puppies owes 3/4 to the daughter and 5/8 to the champion, out of 100 births.
    expect tried.text_at("reasons.0.dog") == daughter
    expect tried.text_at("reasons.0.share_after.exact") == "9/200"
    expect tried.text_at("reasons.1.dog") == champion
    expect tried.text_at("reasons.1.share_after.exact") == "3/80"
    expect tried.text_at("reasons.1.message")
      == "Champion would have 3.75% of recent births, and the limit is 3.5%."
    expect tried.int_at("reasons.size") == 3 and tried.text_at("reasons.2.verdict") == "warn"

    outcross = trial(registrar, son, add_dam(registrar))
    expect outcross.text_at("verdict") == "warn" and share_of(registrar, son) == "0"
  })
}

test "a sire's limits on litters come before his share, each with its own message" {
  with_server(() => {
    registrar = log_in("registrar")
    set_limits(registrar, `{"max_recent_litters":1,"max_lifetime_litters":1}`)
    refused = ask(registrar, add_popular_rex(registrar, 30, births: 30), add_dam(registrar))
    expect refused.status() == 409 and refused.int_at("reasons.size") == 3
    for i, (limit, message) in [
      ("recent_litters", "Rex would have 2 recent litters, and the limit is 1."),
      ("lifetime_litters", "Rex would have 2 litters in all, and the limit is 1."),
      ("share", "Rex would have 18% of recent births, and the limit is 10%."),
    ] {
      expect refused.text_at("reasons.{i}.limit") == limit
      expect refused.text_at("reasons.{i}.message") == message
    }

    for i in 0..2 { expect refused.int_at("reasons.{i}.litters_after") == 2 }

    expect refused.text_at("reasons.2.share_now.exact") == "3/20"
    expect refused.text_at("reasons.2.share_after.exact") == "9/50"
  })
}
