// All that's saved or sent of a made gully. It has no par or solution, since anyone could edit
// those.
import codec
import crc
import json { Json }
import ./layout { Layout }
import ./packing { pack, unpack }

pub const longest_name = 30

// The maker's field holds one line.
pub type Name = Text
  where 1 <= it.char_count() <= longest_name and not (it.is_blank() or it.has('\n') or it.has('\r'))

pub data Design { name: Name, layout: Layout }
pub Design is Json { is_saved = true }

const longest_link = 300
const link_prefix = "g="
const long_link_prefix = "gully="

// That's "=" and eight hex digits.
const check_size = 9

// What follows the # in its link. It ends with a checksum, since a packed layout with one letter
// changed would often be another gully.
pub fn Design.to_link(self) -> Text {
  // A chat app takes it whole, and every gully that can be kept has one.
  claim result.size <= 300
  claim codec.is_alphanumeric_or(result, "-_=")
  claim never panics

  bytes = @to_bytes()
  link_prefix + codec.base64_with(bytes, codec.base64_url_safe) + check_of(bytes)
}

fn Design.to_bytes(self) -> List<u8> {
  claim result.size <= 216
  claim from_bytes(result) == self

  concat([[u8(@name.size)], @name, pack(@layout)])
}

fn check_of(bytes: [u8]) -> Text { "=" + crc.crc32(0, bytes).hex(8) }

// A short link is read only if it's the very text that its design gives. One that's cut short has
// lost some of its check.
pub fn read_link(link: Str) -> Design? {
  if link.strip_prefix(long_link_prefix) is some(rest) { return read_long_link(rest) }
  if link.size > longest_link { return none }
  body = try link.bytes.slice(link_prefix.size, link.size - check_size)
  design = try from_bytes(try codec.from_base64_exact(body, codec.base64_url_safe))
  if design.to_link() == link { design } else { none }
}

fn from_bytes(bytes: [u8]) -> Design? {
  name_end = 1 + Int(try bytes.first())
  name = try Name.of(try (try bytes.slice(1, name_end)).utf8())
  Design { name, layout: try unpack(bytes[name_end..]) }
}

// The page used to give these, and friends still have them. One that's cut short leaves its JSON
// unclosed, so it can't be read.
fn read_long_link(body: Str) -> Design? {
  bytes = try codec.from_base64_exact(body, codec.base64_url_safe)
  json.try_decode<Design>(try bytes.utf8())
}

// A link holds exactly the gully and the name that it was made from.
pub proof fn link_reads_back(design: Design) { claim read_link(design.to_link()) == design }
