import random
import ./events { Event }

const rewind = `{"type":"rewind","frame":3}`

table Other        | line: Str {
  text             | `[net] ping 32 ms`
  text_with_json   | `[cfg] loaded {"vsync":true}`
  text_with_braces | `} "{ {oops} {"type":"rewind"} {"type":"rewind","frame":3`
  broken_inside    | `x {"type":"rewind","frame":3,"net":{oops}}`
  array            | `[1,2]`
  string           | `"input"`
  empty_object     | `{}`
  no_type          | `{"fps":60}`
  other_type       | `{"type":"chat","text":"gg"}`
  other_case       | `{"type":"Rewind","frame":3}`
  number_type      | `{"type":7}`
  null_type        | `{"type":null}`
  list_type        | `{"type":["rewind"],"frame":3}`
  repeated_name    | `{"ms":1,"ms":2}`
  two_other_types  | `{"type":"chat","type":"ping"}`
  inner_event      | `{"sent":{"type":"rewind","frame":3}}`
  odd_values       | `{"text":"\ud83d\u0000","size":1e999}`
}

test "plain text and objects of other types are other lines" {
  expect kind_of(each("", " \t", byte_order_mark) + each(Other.all).line) == :other
}

table Ours       | line: Str {
  cut_off        | `{"type":"chat","te`
  not_json       | `{fps: 60}`
  junk_after     | `{"type":"chat"} x`
  event_run_on   | `{"type":"chat"}{"type":"rewind","frame":3}`
  no_field       | `{"type":"rewind"}`
  bad_field      | `{"type":"rewind","frame":-1}`
  escaped_type   | `{"\u0074ype":"\u0072ewind"}`
  our_type_first | `{"type":"rewind","frame":3,"type":"chat"}`
  our_type_last  | `{"type":"chat","frame":3,"type":"rewind"}`
}

test "a broken object, or one of our types, is no other line" {
  expect kind_of(each("", " \t", byte_order_mark) + each(Ours.all).line) == :ours
}

test "every event is ours, and is found in text" (event: Event) {
  line = json.encode(event)
  expect kind_of(line) == :ours
  expect kind_of("x{line}x") == :event_in_text
}

test "text needn't be UTF-8, but JSON has to be" {
  expect kind_of([0xff, 0xfe, '{']) == :other
  depth = each(0, 200)
  expect kind_of(concat([`{"a":`, "[".repeat(depth), `"`, [0xff], `"`, "]".repeat(depth), "}"]))
    == :ours
}

test "an object may be nested to any depth" {
  nested = `{"a":`.repeat(20_000) + "0" + "}".repeat(20_000)
  expect kind_of(nested) == :other and kind_of("x{nested}") == :other
  expect kind_of(nested.replace("0", "?")) == :ours
}

test "an event is found whatever text is around it" {
  before = each("[net] ping ", `said "hi`, `C:\`, "x\{", `x {"a":`, "\u{b}")
  event = each(rewind, `{"a":{"b":"}\"{\\"},"type":"rewind","frame":3}`)
  expect kind_of(before + event + each("", "32 ms", `"`, "}")) == :event_in_text
}

test "text has an event exactly if some stretch of it reads as one" (seed: u64) {
  pieces: List<Text> = [
    `{`,
    `}`,
    `}`,
    `"`,
    `\`,
    ` `,
    `x`,
    `{"a":`,
    `"}"`,
    `"\\"`,
    `"\"{"`,
    `{}`,
    `{"type":"rewind","frame":3`,
    `{"type":"rewind","frame":3,"a":`,
  ]
  var rng = random.new(seed)
  for _ in 0..20 {
    var text = "x"
    for _ in 0..rng.below(9) { text.add(pieces[rng.below(pieces.size)]) }

    var is_found = false
    for start in 0..text.size {
      for end in start..text.size {
        if text[start] == '{' and text[end] == '}' and events.is_event(text[start..=end]) {
          is_found = true
        }
      }
    }

    expect (text, kind_of(text)) == (text, if is_found { Kind.event_in_text } else { Kind.other })
  }
}
