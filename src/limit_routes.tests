import server/scenarios { kill, start }
import ./society { log_in, sign_up, with_server }

with scenarios

test "only the registrar sets limits, and those that aren't sent stay as they were" {
  with_server(() => {
    (registrar, ann) = (log_in("registrar"), sign_up("ann"))
    expect ann.patch("/limits", `{"max_share_percent":99}`).status() == 403
    expect registrar.patch("/limits", `{"max_share_percent":12.5}`).status() == 200
    expect registrar.patch("/limits", `{"max_recent_litters":2}`).status() == 200
    expect ann.get("/limits").int_at("min_gestation_days") == 56
    expect registrar.patch("/limits", `{"min_gestation_days":365}`).status() == 200

    kill()
    start([])
    saved = ann.get("/limits")
    expect saved.json_at("max_share_percent") == "12.50" and saved.int_at("max_recent_litters") == 2
    expect saved.int_at("min_gestation_days") == 365
  })
}

test "the settings for a closed breed are off until they're set, and outlast other changes" {
  with_server(() => {
    registrar = log_in("registrar")
    expect registrar.get("/limits").json_at("historic_after_days") == "null"
    expect registrar.get("/limits").int_at("outcross_litters") == 0
    expect registrar.patch("/limits", `{"outcross_litters":20}`).status() == 200
    expect registrar.patch("/limits", `{"historic_after_days":36500}`).status() == 200
    expect registrar.patch("/limits", `{"min_births":5}`).status() == 200

    kill()
    start([])
    expect registrar.get("/limits").int_at("historic_after_days") == 36_500
    expect registrar.get("/limits").int_at("outcross_litters") == 20
  })
}

test "a limit that makes no sense is refused" {
  with_server(() => {
    registrar = log_in("registrar")
    for patch in [
      `{"max_share_percent":0}`,
      `{"max_share_percent":100.01}`,
      `{"max_share_percent":3.125}`,
      `{"max_recent_litters":-1}`,
      `{"recent_days":0}`,
      `{"min_births":null}`,
      `{"min_gestation_days":366}`,
      `{"min_gestation_days":-1}`,
      `{"min_gestation_days":56.5}`,
      `{"historic_after_days":0}`,
      `{"historic_after_days":36501}`,
      `{"historic_after_days":1.5}`,
      `{"outcross_litters":-1}`,
      `{"outcross_litters":21}`,
      `{"outcross_litters":null}`,
      `{"max_share":5}`,
    ] {
      expect registrar.patch("/limits", patch).status() == 400
    }
  })
}
