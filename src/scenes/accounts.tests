// Accounts, roles and passwords.
import server/scenarios { anonymous }
import ./steps { crash, hire, id_of, log_in, new_person, with_server }

with scenarios

test "only an admin makes accounts, and a role limits what each may do" {
  with_server(() => {
    (operator, engineer) = (hire(:operator), hire(:engineer))
    expect engineer.post("/staff", new_person("mole", :admin)).status() == 403
    expect operator.post("/tanks", `{"name":"hot"}`).status() == 403
    expect engineer.post("/tanks", `{"name":"hot"}`).status() == 201
    expect operator.get("/staff").text_at("staff.2.role") == "engineer"

    made = log_in("admin").post("/staff", new_person("newcomer", :manager))
    expect made.text_at("id") == id_of(operator, "newcomer")
  })
}

test "a disabled account is shut out, but an admin can't disable their own" {
  with_server(() => {
    (admin, engineer) = (log_in("admin"), hire(:engineer))
    expect admin.delete("/staff/{id_of(admin, "admin")}").status() == 409
    expect admin.delete("/staff/nobody").status() == 404
    expect admin.delete("/staff/{id_of(admin, "engineer")}").status() == 204
    expect engineer.get("/staff").status() == 401
  })
}

test "a new password replaces the one that the admin chose" {
  with_server(() => {
    change = `{"old_password":"manager password","new_password":"only I know this"}`
    expect hire(:manager).put("/me/password", change).status() == 200
    expect anonymous().post("/login", "name=manager&password=manager+password", :form).status()
      == 401
    expect anonymous().post("/login", "name=manager&password=only+I+know+this", :form).status()
      == 200
  })
}

test "logging out ends that session and no other, even after a crash" {
  with_server(() => {
    (first, second) = (hire(:operator), log_in("operator"))
    expect first.post("/logout", "").status() == 204
    expect first.get("/tanks").status() == 401 and second.get("/tanks").status() == 200

    crash()
    expect first.get("/tanks").status() == 401 and second.get("/tanks").status() == 200
  })
}
