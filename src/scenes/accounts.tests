// Signing in and out, and appointing technicians.
import server/scenarios
import ../scenes { furnish, log_in, put_meter, refusal_of, sign_up, with_server }

with scenarios

test "a new password ends the old sessions" {
  with_server(() => {
    ann = sign_up("ann").client
    changed = ann.post("/password", `{"old_password":"ann password","new_password":"a better one"}`)
    expect ann.get("/meters").status() == 401
    expect ann.with_login(changed).get("/meters").status() == 200
  })
}

test "logging out ends the session" {
  with_server(() => {
    ann = sign_up("ann").client
    expect ann.post("/logout", "").status() == 204
    expect ann.get("/meters").status() == 401
  })
}

test "the admin appoints technicians, and nobody is a tenant as well" {
  with_server(() => {
    (chief, ann, tess) = (log_in("chief"), sign_up("ann"), sign_up("tess"))
    expect chief.put("/technicians/{tess.id}", "").status() == 204
    expect tess.client.put("/technicians/{ann.id}", "").status() == 403
    expect put_meter(tess.client, "a", ann.id, "east", "1", 10).status() == 200

    expect refusal_of(put_meter(tess.client, "t", tess.id, "east", "1", 10))
      == "409 conflict_of_interest"
    expect refusal_of(chief.put("/technicians/{ann.id}", "")) == "409 conflict_of_interest"

    staff = chief.get("/technicians")
    expect staff.int_at("technicians.size") == 2
    expect chief.delete("/technicians/{staff.text_at("technicians.0.id")}").status() == 403
    expect chief.delete("/technicians/{tess.id}").status() == 204
    expect put_meter(tess.client, "a", ann.id, "east", "1", 10).status() == 403
  })
}

test "a former tenant can't become a technician and enter their own readings" {
  with_server(() => {
    site = furnish()
    _ = site.auction_with_offers()
    expect site.chief.delete("/meters/a1").status() == 204
    expect refusal_of(site.chief.put("/technicians/{site.ann_id}", ""))
      == "409 conflict_of_interest"
  })
}
