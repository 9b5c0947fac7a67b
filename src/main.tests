// Tests of the whole server, which find each route by themselves.
import server/access_test { Customer }
import server/request_search
import server/scenarios
import ./scenes { follow, log_in, sign_up, with_server }

fn set_up_patron(name: Str) -> Customer {
  (patron, spare) = (sign_up(name), log_in(name))
  _ = follow(patron, "Saga of {name}")
  Customer { people: [patron], leavers: [(spare, spare.new_request("POST", "/logout", ""))] }
}

test "no sequence of requests breaks a rule" (seed: request_search.Seed) with scenarios {
  request_search.run(with_server, seed, set_up_patron)
}
