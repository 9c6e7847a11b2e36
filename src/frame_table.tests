import printf
import ./timeline { UsedInput }

fn run_of(ann: UsedInput, bob: UsedInput) -> Run { Run { inputs: [ann, bob], checksum: "any" } }

test "a real input that ends in a question mark doesn't look like a guess" {
  run = run_of(UsedInput { value: "?", is_guess: false }, UsedInput { value: "", is_guess: true })
  expect inputs_text(["ann", "bob"], run) == `ann="?" bob=?`
}

test "runs with different inputs are never listed alike" {
  pieces: List<Text> = ["", "a", "?", " bob=", `"`, "\t", "\n"]
  values = Set.of(pieces.flat_map(first => pieces.map(second => first + second))).keys()
  inputs = values.flat_map(value => [false, true].map(is_guess => UsedInput { value, is_guess }))
  listed = inputs.flat_map(
    ann => inputs.map(
      bob => printf.replace_control_chars(inputs_text(["ann", "bob"], run_of(ann, bob)))
    )
  )
  expect Set.of(listed).size == listed.size
}
