test "records keep their order, and links may lead forward, back or to their own record" {
  bytes = pack("""
    \{"id": "log", "base64": "AP8=", "writable": true, "links": \{"up": "root"}}

    \{"id": "root", "text": "hi", "links": \{"z": "log", "é": "last", "a": "root"}}
    \{"id": "last"}
    """)
  packed = file.parse(bytes)
  expect packed.count() == 3 and packed.root == 1
  expect packed.links(0) == [1] and packed.links(1) == [1, 0, 2] and packed.links(2).is_empty()
  expect packed.record(0).value == [0, 255] and packed.record(0).is_writable
  expect packed.record(1).value == "hi".bytes and not packed.record(1).is_writable
  expect packed.record(1).find("é") == 2
}

test "a mistake is reported with its line" {
  expect pack("") fails :no_root
  expect pack("\n" + `{"id": "root", "writeable": true}`) fails :bad_json(2, _)
  expect pack(`{"id": "root", "links": {"a": "root", "a": "root"}}`) fails :bad_json(1, _)
  expect pack(`{"id": "root", "text": "", "base64": ""}`) fails :bad_value(1)
  expect pack(`{"id": "root", "base64": "!"}`) fails :bad_value(1)
  expect pack(`{"id": "root", "links": {"": "root"}}`) fails :empty_name(1)
  expect pack(`{"id": "root", "links": {"a": "b"}}`) fails :unknown_id(1, "b")
  expect pack(`{"id": "a"}` + "\n" + `{"id": "a"}`) fails :repeated_id(2, "a")
}

test "a lone CR is a space, and doesn't end a line" {
  expect pack("\{\"id\":\r\"root\"}") == pack(`{"id": "root"}`)
}
