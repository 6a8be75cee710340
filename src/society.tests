// Helpers for the scenes, which run the real server on a simulated network, disk and clock. Each
// scene starts on 2027-03-01.
import server/scenarios { Reply, TestClient, anonymous, as_user }
import ./main as service

pub fn with_server(scene: fn()) {
  settings = ["REGISTRAR_NAME=registrar", "REGISTRAR_PASSWORD=registrar password"]
  scenarios.run(service.main, settings: settings, scene)
}

pub fn sign_up(name: Str) -> TestClient { enter("/join", name) }
pub fn log_in(name: Str) -> TestClient { enter("/login", name) }

fn enter(path: Str, name: Str) -> TestClient {
  as_user(name).with_login(anonymous().post(path, "name={name}&password={name}+password", :form))
}
