// The header and the checksum that go around a file's body.
//
// A file has these parts. Its numbers are little-endian.
//
//   4 bytes   "SMAT"
//   1 byte    the format's version, which is 1 or 2
//   2 bytes   the width
//   2 bytes   the height
//   1 byte    the tolerance
//   1 byte    only in version 2, the anchor of rounding.stet, which is 0 in version 1
//   the body  one range-coded stream, of outline_coding.stet and then patch_coding.stet
//   4 bytes   the CRC-32 of all that

part of matte

const magic = "SMAT"

// Where each of the header's fields starts.
const version_at = 4
const width_at = 5
const height_at = 7
const tolerance_at = 9
const anchor_at = 10

const checksum_size = 4

// No file of any version is shorter than this, which is the shortest header and a checksum.
const shortest_file = anchor_at + checksum_size

table Version | number: u8 | has_anchor: Bool {
  first       | 1          | false
  anchored    | 2          | true
}

fn Version.numbered(number: u8) -> Version? {
  Version.all.first_where(version => version.number == number)
}

fn Version.header_size(self) -> Size { anchor_at + Int(@has_anchor) }

data Header { width: u16, height: u16, rounding: Rounding }

fn Header.new(mask: Mask, rounding: Rounding) -> Header {
  Header { width: mask.width, height: mask.height, rounding }
}

// A file stays in version 1 if it can, so that older programs open it too.
fn Header.version(self) -> Version {
  if @rounding.anchor == 0 { :first } else { :anchored }
}

// How many bytes `wrap` adds to a body.
fn Header.wrapping_size(self) -> Size { @version().header_size() + checksum_size }

// Puts the header before a body, and the checksum after it.
fn Header.wrap(self, body: [u8]) -> List<u8> {
  claim never panics
  claim wraps(result, self, body)

  version = @version()
  var file = copy magic.bytes
  file.push(version.number)
  file.put_le16(@width)
  file.put_le16(@height)
  file.push(@rounding.tolerance)
  if version.has_anchor { file.push(@rounding.anchor) }
  file.extend(body)
  file.put_le32(crc.crc32(0, file))
  file
}

// Returns a file's header and its body, if its checksum is right.
fn unwrap(file: [u8]) -> (Header, [u8]) fails DecodeError {
  if not file.starts_with(magic) { fail :not_a_matte }
  if file.size < shortest_file { fail :damaged }
  version = Version.numbered(file[version_at]) else fail :unknown_version(file[version_at])
  (body_start, body_end) = (version.header_size(), file.size - checksum_size)
  if body_end < body_start { fail :damaged }
  if crc.crc32(0, file[..body_end]) != file.load_le32(body_end) { fail :damaged }

  anchor = if version.has_anchor { file[anchor_at] } else { 0 }
  header = Header {
    width: file.load_le16(width_at),
    height: file.load_le16(height_at),
    rounding: Rounding { tolerance: file[tolerance_at], anchor },
  }

  (header, file[body_start..body_end])
}

// The claims' account of the layout. It spells out its numbers, so that it checks those above.

// Whether a file ends with the checksum of the rest.
pub spec fn is_sealed(file: [u8]) -> Bool {
  file.size >= 14 and crc.crc32_of(0, file[..file.size - 4]) == little_endian(file[file.size - 4..])
}

spec fn wraps(file: [u8], header: Header, body: [u8]) -> Bool {
  Header { width, height, rounding } = header
  (version, body_start) = if rounding.anchor == 0 { (1, 10) } else { (2, 11) }
  is_sealed(file)
    and file[..4] == "SMAT".bytes
    and file[4] == version
    and file.size >= body_start + 4
    and (little_endian(file[5..7]), little_endian(file[7..9]), file[9])
      == (width, height, rounding.tolerance)
    and (file[4] == 1 or file[10] == rounding.anchor)
    and file[body_start..file.size - 4] == body
}
