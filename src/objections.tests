import ./requests { Request }

// A key outlasts an upgrade, so these are written out as earlier builds saved them.
test "an accept's saved answers keep their form" {
  saved = each(
    `{"yes":{"id":1,"parade_id":1,"group_id":2,"kind":"ahead_of","other_id":3,"status":"accepted"}}`,
    `{"no":{"error":"Why.","code":"contradiction","conflicts_with":[]}}`,
  )
  expect json.encode(json.decode<Answer<Request, Contradiction>>(saved)) == saved
}
