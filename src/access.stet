// Who may do what. The plant's staff all see the same tanks, and each role may also do all that the
// roles before it may.
import json { Json }
import server/api_keys
import server/http
import server/members { Members }
import server/saved_state { Tx }
import server/verbs

pub table Role | rank: Int {
  manager      | 0  // reads everything
  operator     | 1  // submits, books and withdraws plans
  engineer     | 2  // looks after tanks, tables, allowances and sensors
  admin        | 3  // looks after accounts
}

pub Role is Json

// A handler's first parameter is one of these, and anyone of a lower rank gets 403.
pub type AnyStaff = http.SignedIn<Text>
pub type Operator = verbs.HasRole<Text, 1>
pub type Engineer = verbs.HasRole<Text, 2>
pub type Admin = http.Staff<Text>

// A key whose issuer was never recorded is nobody's.
pub fn is_from_disabled(staff: Members, key: api_keys.Key) -> Bool {
  key.creator is some(id) and staff.get(id)?.disabled == true
}

// A sensor's key belongs to its tank, which server/api_keys calls a team.
pub fn is_sensor_of(tx: Tx, tank: Str) -> Bool {
  api_keys.list(tx.members, :team(tank))
    .any(key => tx.user_id == "key:{key.id}" and not is_from_disabled(tx.members, key))
}
