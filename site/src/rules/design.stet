// All that's saved or sent of a made gully. It has no par or solution, since anyone could edit
// those.
import codec
import json { Json }
import ./layout { Layout }

pub const longest_name = 30

// The maker's field holds one line.
pub type Name = Text
  where 1 <= it.char_count() <= longest_name and not (it.is_blank() or it.has('\n') or it.has('\r'))

pub data Design { name: Name, layout: Layout }
pub Design is Json { is_saved = true }

const link_prefix = "gully="

// What follows the # in its link.
pub fn Design.to_link(self) -> Text {
  link_prefix + codec.base64_with(json.encode(self), codec.base64_url_safe)
}

// A link that's cut short leaves its JSON unclosed, so it can't be read.
pub fn read_link(link: Str) -> Design? {
  bytes = try codec.from_base64_exact(try link.strip_prefix(link_prefix), codec.base64_url_safe)
  json.try_decode<Design>(try bytes.utf8())
}

// A link holds exactly the gully and the name that it was made from.
pub proof fn link_reads_back(design: Design) {
  claim read_link(design.to_link()) == design

  proof codec.base64_round_trip(json.encode(design), codec.base64_url_safe)
}
