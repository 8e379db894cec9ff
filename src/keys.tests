import server/scenarios { anonymous, kill, start }
import ./scenes { admin, holder_of, june_ping, new_client, with_server, with_sounding }

with scenarios

const for_petrel = `{"role":"boat","name":"petrel"}`

test "only an admin issues keys, and a key survives a crash" {
  with_server(() => {
    boat = new_client("boat", "petrel")
    kill()
    start([])
    expect boat.post("/keys", for_petrel).status() == 403
    expect anonymous().post("/keys", for_petrel).status() == 401
    expect holder_of("thief", "a-token-that-was-never-issued").post("/keys", for_petrel).status()
      == 401
  })
}

test "a key needs a plain name, and a role other than admin" {
  with_server(() => {
    expect admin().post("/keys", `{"role":"admin","name":"eve"}`).status() == 400
    expect admin().post("/keys", `{"role":"pirate","name":"eve"}`).status() == 400
    expect admin().post("/keys", `{"role":"boat","name":"a:b"}`).status() == 400
  })
}

test "a revoked key stops working" {
  with_server(() => {
    boat = new_client("boat", "petrel")
    listed = admin().get("/keys")
    expect listed.int_at("items.size") == 1 and listed.text_at("items.0.name") == "petrel"
    expect boat.get("/keys").status() == 403

    path = "/keys/{listed.text_at("items.0.id")}"
    expect boat.delete(path).status() == 403
    expect admin().delete(path).status() == 204
    expect admin().delete(path).status() == 404
    expect boat.get("/keys").status() == 401
  })
}

test "a boat that's given a new key is the same boat, and its soundings stay" {
  with_sounding(june_ping, (bay, id) => {
    keys = admin().get("/keys")
    expect keys.text_at("items.2.name") == "petrel"
    rekeyed = bay.as_boat("petrel")
    expect admin().delete("/keys/{keys.text_at("items.2.id")}").status() == 204
    expect bay.post([june_ping]).status() == 401 and bay.least_depth() == "10.000"

    again = rekeyed.post([june_ping])
    expect again.text_at("ids.0") == id and again.int_at("added") == 0
  })
}
