test "each kind of line is read" {
  expect parse(`{"type":"start","machine":"ann","players":["ann","bob"]}`)
    == :start(Start { machine: "ann", players: ["ann", "bob"], first_frame: 0 })
  expect parse(`{"type":"input","frame":3,"player":"bob","value":"left"}`)
    == :input(Input { frame: 3, player: "bob", value: "left" })
  expect parse(`{"type":"guess","frame":3,"player":"bob","value":""}`)
    == :guess(Input { frame: 3, player: "bob", value: "" })
  expect parse(`{"type":"rewind","frame":3}`) == :rewind(RewindTo { frame: 3 })
  expect parse(`{"type":"simulate","frame":3,"checksum":"9f"}`)
    == :simulate(Simulate { frame: 3, checksum: "9f" })
}

test "a studio's own fields are skipped" {
  expect parse(`{"time":1.5,"frame":3,"type":"rewind"}`) == :rewind(RewindTo { frame: 3 })
}

table Malformed   | line: Str {
  not_json        | `rewind 3`
  unknown_type    | `{"type":"rewnd","frame":3}`
  no_frame        | `{"type":"rewind"}`
  negative_frame  | `{"type":"rewind","frame":-1}`
  huge_frame      | `{"type":"rewind","frame":9223372036854775807}`
  empty_checksum  | `{"type":"simulate","frame":3,"checksum":""}`
  no_players      | `{"type":"start","machine":"ann","players":[]}`
  repeated_player | `{"type":"start","machine":"ann","players":["ann","ann"]}`
}

test "a malformed line is refused" {
  expect parse(each(Malformed.all).line) fails json.Error { .. }
}
