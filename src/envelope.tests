const key: Key = "north-north-north"

// These tags were made by OpenSSL.
const request_tag = "f58b557ee6baa2a017e569957110ead856093fff838455659ed1de6ffab4cb51"
const reply_tag = "05c5c62a9058621bef4e14d8a6cb87917e62ff1a7ab10c4c409327f1c26e0c6b"

fn opened(datagram: [u8], with_key: Key = key) -> Text? { (try parse(datagram)).open(with_key) }

expect opened("north CHECKIN 1 5000 {request_tag}") == "CHECKIN 1 5000"
expect opened("north CHECKIN 1 5000 {request_tag}\n") == "CHECKIN 1 5000"
expect seal("north", key, "SLEEP 1 1800") == "@north SLEEP 1 1800 {reply_tag}\n".bytes

test "a tag is only good for its own key, sender and words" {
  expect opened("north CHECKIN 1 5000 {request_tag}", "south-south-south") is none
  expect opened("south CHECKIN 1 5000 {request_tag}") is none
  expect opened("north CHECKIN 2 5000 {request_tag}") is none
}

test "part of a tag isn't enough" {
  expect opened("north CHECKIN 1 5000 {request_tag.first_bytes(each(0..64))}") is none
}

test "the relay's own datagrams aren't requests" (name: Name, words: Text) {
  expect parse(seal(name, key, words)) is none
}

test "noise is never opened" (noise: List<u8>) { expect opened(noise) is none }
