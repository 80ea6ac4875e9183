// These tests run the real server on a simulated network, disk and clock.
import server/scenarios { TestClient, anonymous, as_user, kill, start }

fn with_server(scene: fn()) { scenarios.run(main, scene) }

fn sign_up(name: Str) -> TestClient {
  as_user(name).with_login(anonymous().post("/join", "name={name}&password={name}+password", :form))
}

test "a production is founded once for each idempotency key, even across a crash" with scenarios {
  with_server(() => {
    expect anonymous().post("/productions", `{"title":"Dawn"}`).status() == 401
    ann = sign_up("ann").with_header("idempotency-key", "k")
    first = ann.post("/productions", `{"title":"Dawn"}`)
    expect first.status() == 201

    kill()
    start([])
    expect ann.post("/productions", `{"title":"Dawn"}`).text_at("id") == first.text_at("id")
  })
}
