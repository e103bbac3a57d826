// The binary file: a signature, the plan in Stet's byte format, and a CRC-32 of both.
import bytes
import crc
import ./draft { Draft }
import ./plan { Plan }

const signature: [u8] = "VENUEFP1"
const checksum_size = 4

pub type Unreadable = not_a_plan | damaged

pub Unreadable is Shown {
  fn text(self) -> Text {
    match self {
      :not_a_plan => "it isn't a floor plan file"
      :damaged => "it's damaged"
    }
  }
}

pub fn has_signature(file: [u8]) -> Bool { file.starts_with(signature) }

pub fn encode(floor: Plan) -> List<u8> {
  // No plan that's saved is refused when it's read, and it reads back as it was.
  claim decode(result) never fails
  claim if decode(result) returns read_back { read_back == floor }

  encode_draft(Draft { layers: floor.layers, symbols: floor.symbols, placements: floor.placements })
}

fn encode_draft(contents: Draft) -> List<u8> {
  claim holds(result, contents)

  var file = concat([signature, bytes.encode(contents)])
  file.put_le32(crc.crc32(0, file))
  file
}

pub fn decode(file: [u8]) -> Plan {
  claim every contents: Draft {
    if holds(file, contents) and contents.keeps_the_rules() {
      succeeds
        and result.layers == contents.layers
        and result.symbols == contents.symbols
        and result.placements == contents.placements
    }
  }

  if not has_signature(file) { fail Unreadable.not_a_plan }
  end = file.size - checksum_size
  if end < signature.size or file.le32(end) != crc.crc32(0, file[..end]) { fail Unreadable.damaged }
  saved = bytes.try_decode<Draft>(file[signature.size..end]) else fail Unreadable.damaged
  saved.to_plan()
}

// Whether this is an empty file or an empty plan. A damaged plan may have held anything.
pub fn has_nothing_to_lose(file: [u8]) -> Bool {
  claim if file.is_empty() { result }
  claim if result and not file.is_empty() { decode(file) never fails }

  // A single layer, symbol or placement is something to lose.
  claim every contents: Draft {
    if holds(file, contents) and contents.keeps_the_rules() {
      result == (contents.layers.size + contents.symbols.size + contents.placements.size == 0)
    }
  }

  if file.is_empty() { return true }
  floor = decode(file) catch _ { return false }
  floor.is_empty()
}

// Whether this is a whole file, with these contents.
spec fn holds(file: [u8], contents: Draft) -> Bool {
  end = file.size - checksum_size
  end >= signature.size
    and file[..signature.size] == signature
    and bytes.spells(file[signature.size..end], contents)
    and file.le32(end) == crc.crc32(0, file[..end])
}
