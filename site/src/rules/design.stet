// All that's saved or sent of a made gully. It has no par or solution, since anyone could edit
// those.
import json { Json }
import ./layout { Layout }

pub const longest_name = 30

// The maker's field holds one line.
pub type Name = Text
  where 1 <= it.char_count() <= longest_name and not (it.is_blank() or it.has('\n') or it.has('\r'))

pub data Design { name: Name, layout: Layout }
pub Design is Json { is_saved = true }
