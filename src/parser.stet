// Parses XML with Python's xml.etree.ElementTree. parser.py answers the port.

// A name in a namespace is written {uri}local, so no prefix gets past the parser.
pub data Parsed { depth: Size, name: Text, attributes: List<(Text, Text)>, text: Text, tail: Text }

pub data Malformed { message: Text }

pub port Parser {
  // Lists the elements in the order that they start.
  parse(xml: [u8]) readonly -> List<Parsed> fails Malformed
}
