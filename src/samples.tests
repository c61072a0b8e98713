// Sample data for the tests, written from the formats' descriptions and not with the code.

pub fn packet(instrument: Int, body: [u8]) -> List<u8> {
  var bytes = List<u8>()
  bytes.put_be16(u16(instrument))
  bytes.put_be16(0xc000)
  bytes.put_be16(u16(body.size - 1))
  bytes.extend(body)
  bytes
}
