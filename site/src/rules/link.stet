// The part of a link that carries a made window. It has no secret key, so anyone can decode it.
import bytes
import codec
import crc
import ./design { Design }

const checksum_size = 4

// Base64 may end in - or _, which a chat app would drop from the end of a link.
const ending = "Z"

// With its checksum, a link that was damaged on the way doesn't open some other window.
fn sealed(body: [u8]) -> Text {
  var whole: List<u8> = body
  whole.put_be32(crc.crc32(0, body))
  codec.base64_with(whole, codec.base64_url_safe) + ending
}

pub fn code_of(design: Design) -> Text {
  claim design_in(result) == design

  sealed(bytes.encode(design))
}

// Whether the studio could hide the design is checked as it joins the gallery.
pub fn design_in(code: Str) -> Design? {
  whole = try codec.from_base64_exact(try code.strip_suffix(ending), codec.base64_url_safe)
  if whole.size < checksum_size { return none }
  body = whole[..whole.size - checksum_size]
  if whole.be32(body.size) != crc.crc32(0, body) { return none }
  bytes.try_decode<Design>(body)
}
