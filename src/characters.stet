// Recognizes what a word processor or an editor leaves in place of a tag's quotes and spaces.
import html

const quotes = "\"'“”‘’„‚«»\u{2032}\u{2033}"
const entity_bytes = ascii_set_where(c => c is 'a'..='z' | 'A'..='Z' | '0'..='9' | '#')

pub fn is_quote(character: Char) -> Bool { quotes.chars.has(character) }

// WordPress takes a zero-width space for a space too.
pub fn is_space(character: Char) -> Bool { character.is_space() or character == '\u{200b}' }

// Returns the first character and its size, whether it's an entity, UTF-8 or Windows-1252.
pub fn first(bytes: [u8]) -> (Char, Size)? {
  claim if result is some((_, size)) { 1 <= size <= bytes.size }

  byte = try bytes.first()
  if byte == '&' {
    end = bytes.skip(1, entity_bytes)
    if bytes.get(end) == ';' and entity(bytes[..end + 1]) is some(character) {
      return (character, end + 1)
    }
  }

  // HTML reads the numbers from 128 to 255 as Windows-1252.
  bytes.decode_char(0) else (try entity("&#{byte};"), 1)
}

fn entity(written: [u8]) -> Char? {
  [character] = html.unescape(try written.utf8()).char_list() else return none
  character
}
