import ./timeline { UsedInput }

fn run_of(ann: UsedInput, bob: UsedInput) -> Run { Run { inputs: [ann, bob], checksum: "any" } }

test "a real input that ends in a question mark doesn't look like a guess" {
  run = run_of(UsedInput { value: "?", is_guess: false }, UsedInput { value: "", is_guess: true })
  expect inputs_text(["ann", "bob"], run) == `ann="?" bob=?`
}
