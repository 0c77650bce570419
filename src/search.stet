// The tokenizer that looks for every known word at once, in a single pass.
import extra/multi_search
import ./tokens { Token, of_kind, of_nonletter, plain_tokens, unknown_word }
import ./words { vocabulary }

pub type Search { searcher: multi_search.Searcher }

pub fn Search.new() -> Search {
  needles = vocabulary.map(word => word.spelling.bytes)
  searcher = multi_search.compile(needles, :longest, ignore_case: true)
    else panic("no known word is empty, and there are few of them")
  Search { searcher }
}

// Replaces `found` with the tokens of the text.
//
// A needle has only letters, so a match never reaches from one word into the next. Where a whole
// word is a needle, that's the leftmost and longest match in it. Any other match touches a letter.
pub fn Search.tokenize(self, text: [u8], edit found: List<Token>) {
  tested claim found == plain_tokens(text)

  found.clear()
  var end = 0
  @searcher.each_match(text, word => {
    if not is_letter_at(text, word.start - 1) and not is_letter_at(text, word.end) {
      add_gap(text, end, word.start, edit found)
      found.push(of_kind(vocabulary[word.index].kind))
      end = word.end
    }
  })

  add_gap(text, end, text.size, edit found)
}

// Adds the tokens that lie between two known words.
fn add_gap(text: [u8], start: Size, end: Size, edit found: List<Token>) {
  for at in start..end {
    if not text[at].is_letter() {
      if of_nonletter(text, at) is some(token) { found.push(token) }
    } else if not is_letter_at(text, at - 1) {
      found.push(unknown_word)
    }
  }
}

fn is_letter_at(line: [u8], at: Int) -> Bool { line.get(at) is some(byte) and byte.is_letter() }
