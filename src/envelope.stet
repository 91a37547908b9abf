// The outside of a datagram, which is `NAME WORDS TAG`. The tag is the HMAC-SHA-256, in hex, of all
// that comes before its space, under the key that NAME shares with the relay.
import codec
import sha256
import ./units { Name }

pub type Key = Text where it.size >= 16, "must be at least 16 characters"

// A datagram that says who it's from. Its words can only be read with that sender's key.
pub type Envelope { pub readonly sender: Name, words: Str, signed: Str, tag: List<u8> }
  // The tag covers both the sender's name and all of the words.
  claim @signed.bytes == @sender.bytes + [' '] + @words.bytes

pub fn parse(datagram: [u8]) -> Envelope? {
  claim if result is some(parsed) { parsed.signed.bytes.is_prefix_of(datagram) }

  (signed, tag) = (try datagram.utf8()).trim_suffix("\n").cut_last(' ')
  (sender, words) = signed.cut(' ')
  Envelope {
    sender: try Name.of(sender),
    words: try words,
    signed,
    tag: try codec.from_hex(try tag),
  }
}

pub fn Envelope.open(self, key: Key) -> Text? {
  claim (result is not none) == sha256.hmac(key, @signed).matches(@tag)
  claim if result is some(words) { words == @words }

  if sha256.hmac(key, @signed).matches(@tag) { @words } else { none }
}

// No name has an @ in it. So a datagram that's bounced back at the relay is never taken for a
// request, though its tag is good.
pub fn seal(recipient: Name, key: Key, words: Str) -> List<u8> {
  signed = "@{recipient} {words}"
  "{signed} {codec.hex(sha256.hmac(key, signed).to_send())}\n".into_bytes()
}
