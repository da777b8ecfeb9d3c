// Returns the path of the first place where `mark` appears.
fn path_of(text: Str, mark: Str) -> Text {
  at = text.bytes.find_bytes(mark) else panic("the text has the mark")
  explain(Fault { at, reason: :not_json }, text).path
}

test path_of {
  ` {"a":7}`, "\{"                     => ""
  `{"a":[[],{}],"b":[1,{"c":7}]}`, "7" => "/b/1/c"
  `{"a":[0,[1]]}`, "[1"                => "/a/1"
  `{"\u0e01":{"a/b~":7}}`, "7"         => "/ก/a~1b~0"
  `{"a":[1,2 7]}`, "7"                 => "/a"
  `{"a":[1,2.x]}`, "x"                 => "/a/1"
  `{"a":1} 7`, "7"                     => ""
}

test "a missing member is named after its object" {
  refusal = explain(Fault { at: 5, reason: :not_json, member: "id" }, `{"a":{}}`)
  expect "{refusal}" == "/a/id isn't valid JSON"
}
