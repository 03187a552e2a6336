// The service records the issuer of each key that it makes, so no scene can have such a key.
test "a key whose issuer was never recorded isn't taken for a disabled engineer's" {
  key = api_keys.Key { id: "1", label: "sensor", created_at: Moment.epoch(), creator: none }
  expect not is_from_disabled(saved_state.fake_tx("", Moment.epoch()).members, key)
}
