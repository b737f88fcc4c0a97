// Each kind of record has its own kind of id, so that one can't be passed for another.
pub type WineId = distinct Int
pub type VintageId = distinct Int
pub type BinId = distinct Int
pub type PartyId = distinct Int
