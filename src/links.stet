// The numbers that stand for names and links, both while packing and in the index.
import ./checklist { Kind }

pub type NameId = distinct u32
pub type LinkId = distinct u32

pub data Link { name: NameId, kind: Kind, target: NameId }

// Whether an edition that has this link accepts the name by it.
pub spec fn Link.accepts(self, name: NameId) -> Bool { @name == name and @kind is :top | :parent }
