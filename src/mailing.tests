// An earlier release refuses a job with a field that it doesn't know, so its mail would be lost.
test "each kind of job is saved just as earlier releases saved it" {
  expect json.encode(Mailing("1")) == `{"building_id":"1","told":[]}`
  expect json.encode(Mailing("1", topic: :handover))
    == `{"building_id":"1","topic":"handover","told":[]}`
}
