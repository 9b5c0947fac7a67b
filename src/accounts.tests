import server/scenarios { anonymous, day, wait }
import ./scenes { choose_password, join_as, join_with_code, mailed_code, with_server }

with scenarios

test "an old session needs the password to delete the account" {
  with_server(() => {
    ann = join_as("ann")
    wait(day)
    expect ann.delete("/me").status() == 403
    expect ann.call("DELETE", "/me", `{"password":"ann password"}`).status() == 204
  })
}

test "only an address's owner can join with it" {
  with_server(() => {
    bos_code = mailed_code("/join/code", "bo")
    expect join_with_code("ann", bos_code).status() == 403
    expect join_with_code("bo", bos_code).status() == 201
  })
}

test "a mailed code sets a new password, and ends the old sessions" {
  with_server(() => {
    ann = join_as("ann")
    expect choose_password("ann", "a new one!").status() == 204
    expect ann.get("/follows").status() == 401
    login = `{"email":"ann@example.com","password":"a new one!"}`
    expect anonymous().post("/login", login).status() == 200
  })
}
