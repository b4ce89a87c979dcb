// The name of a program or a machine. It's one word, so that it fits in a line of the protocol.
pub type Name = Text where is_name(it)

fn is_name(text: Str) -> Bool {
  1 <= text.size <= 64
    and text.bytes.all(c => c.is_letter() or c.is_digit() or c is '-' | '_' | '.')
}
