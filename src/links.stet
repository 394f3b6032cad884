// The numbers that stand for names and links, both while packing and in the index.
import ./checklist { Kind }

pub type NameId = distinct u32
pub type LinkId = distinct u32

pub data Link { name: NameId, kind: Kind, target: NameId }
