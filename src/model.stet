// A word model, and the file that it's saved as: a signature, the model's bytes, and their CRC-32.
import bytes { Bytes }
import crc
import ./numbering
import ./trie { Trie }
import ./vocabulary { Vocabulary }

const signature = "sermon model\n"
const checksum_size = 4

pub data Model { vocabulary: Vocabulary, trie: Trie }
  where trie.word_limit == vocabulary.word_count()

Model is Bytes { is_saved = true }

pub table Problem | message: Str {
  no_words        | "the text has no words"
  too_long        | "the text is 4 GiB or more, which is too long for a model"
  not_a_model     | "it isn't a sermon model"
  damaged         | "the model is damaged"
}

pub fn learn(text: [u8]) -> Model {
  if text.size > vocabulary.max_text_bytes { fail Problem.too_long }
  (words, numbers) = vocabulary.join(numbering.number_in_parts(text, 4, 0))
  if numbers.size() == 0 { fail Problem.no_words }
  Model { trie: Trie.of(numbers.list(), words.word_count()), vocabulary: words }
}

pub fn Model.numbers(self, phrase: [u8]) -> List<u32> {
  phrase.words().map(word => @vocabulary.number(word))
}

pub fn Model.count(self, phrase: [u8]) -> Int { @trie.count(@numbers(phrase)) }

pub fn save(model: Model) -> List<u8> { seal(bytes.encode(model)) }

pub fn load(file: [u8]) -> Model {
  claim never panics

  bytes.try_decode<Model>(unseal(file)) else fail Problem.damaged
}

// Any model that's saved can be loaded, and is then the very same model.
pub proof fn reloads(model: Model) { claim identical(load(save(model)), model) }

fn seal(body: [u8]) -> List<u8> {
  claim unseal(result) == body

  var file = copy signature.bytes
  file.extend(body)
  file.put_le32(crc.crc32(0, body))
  file
}

fn unseal(file: [u8]) -> [u8] {
  rest = file.strip_prefix(signature) else fail Problem.not_a_model
  if rest.size < checksum_size { fail Problem.damaged }
  body = rest[..rest.size - checksum_size]
  if crc.crc32(0, body) != rest.load_le32(body.size) { fail Problem.damaged }
  body
}
