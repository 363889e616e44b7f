// Says what a key that's written as an override means in each kind of block.
import ./shapes { Shape }
import ./tree { Value }

pub data Misplaced {}

// Returns the key as it's read in a block of this shape. Any other kind of key is left as it is.
pub fn key_in(shape: Shape, take key: Value?) -> Value? fails Misplaced {
  some(:override(_, as_word)) = key else return key
  if shape is :record(_) { return key }

  // A Map would take the word for a new key. Anything else refuses it, as a name that it doesn't
  // have.
  if as_word is some(word) and shape is not :map(_, _) { return Value.word(word) }

  // The entry around this one will be refused, and may have been meant for a record.
  if shape is :unknown { return key }
  fail Misplaced {}
}
