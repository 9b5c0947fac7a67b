import server/scenarios { anonymous, stored_rows }
import ./scenes { follow, sign_up, with_server }

with scenarios

test "a series is followed once, however it's typed" {
  with_server(() => {
    ann = sign_up("ann")
    expect follow(ann, "One Piece").status() == 200
    expect follow(ann, "one  PIECE").status() == 200
    expect follow(ann, " ").status() == 400
    expect follow(anonymous(), "Dune").status() == 401
    expect stored_rows("follows").size == 1
  })
}
