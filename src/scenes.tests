// Helpers for tests that run the real server on a simulated network, disk and clock.
import json
import server/scenarios { Reply, TestClient, anonymous, as_user }
import ./units { Kw }

pub const admin_settings: List<Text> = ["ADMIN_NAME=chief", "ADMIN_PASSWORD=chief password"]

pub data Person { id: Text, client: TestClient }

pub fn sign_up(name: Str) -> Person { enter("/join", name) }

pub fn log_in(name: Str) -> TestClient { enter("/login", name).client }

fn enter(path: Str, name: Str) -> Person {
  reply = anonymous().post(path, "name={name}&password={name}+password", :form)
  Person { id: reply.text_at("id"), client: as_user(name).with_login(reply) }
}

pub fn put_meter(
  by: TestClient,
  name: Str,
  tenant: Str,
  room: Str,
  row: Str,
  normal_kw: Kw,
) -> Reply {
  body = json.object().put("tenant", tenant).put("room", room).put("row", row)
  by.put("/meters/{name}", body.put("normal_kw", normal_kw).finish())
}
