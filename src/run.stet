// One start of the server. Report numbers begin again in each, so its name tells them apart.
import codec

pub type Run { pub readonly name: Text }

// Nothing is saved and the clock can repeat itself, so the name is random.
pub fn Run.new() -> Run { Run { name: codec.hex(Random.bytes(16)) } }
