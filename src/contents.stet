// What a path holds. Times and modes are left out, since many travel drives can't keep them.
import json { Json }

// `other` is a pipe, a socket, a device, or a path that leads through a link.
pub type Content = folder | file(sha256: [u8; 32]) | link(target: Text) | other

pub Content is Json

// A folder and all that's below it, by path in the studio. A parent comes before its children.
pub type Tree = Map<Text, Content>
