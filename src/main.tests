// Tests that find every route by themselves.
import server/access_test { Customer }
import server/request_search
import server/scenarios
import ./society { log_in, sign_up, with_server }

with scenarios

fn set_up_breeder(name: Str) -> Customer {
  (registrar, breeder) = (log_in("registrar"), sign_up(name))
  Customer { people: [breeder], staff: [registrar], staff_only: ["POST /dogs"] }
}

test "each route admits only those who may use it" {
  set_time_limit(5m)
  access_test.run(with_server, set_up_breeder, [:shared("/dogs/*")])
}

test "no sequence of requests breaks a rule" (seed: request_search.Seed) {
  request_search.run(with_server, seed, set_up_breeder)
}
