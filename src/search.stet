// The tokenizer that looks for every known word at once, in a single pass.
import extra/multi_search
import ./words { Token, vocabulary }

pub type Search { searcher: multi_search.Searcher }

pub fn Search.new() -> Search {
  needles = vocabulary.map(word => word.spelling.bytes)
  searcher = multi_search.compile(needles, :longest, ignore_case: true)
    else panic("no known word is empty, and there are few of them")
  Search { searcher }
}

// Replaces `tokens` with the known words of the line.
//
// A needle has only letters, so a match never reaches from one word into the next. Where a whole
// word is a needle, that's the leftmost and longest match in it. Any other match touches a letter.
pub fn Search.tokenize(self, line: [u8], edit tokens: List<Token>) {
  tested claim tokens == words.plain_tokens(line)

  tokens.clear()
  @searcher.each_match(line, found => {
    if not is_letter_at(line, found.start - 1) and not is_letter_at(line, found.end) {
      tokens.push(Token { kind: vocabulary[found.index].kind, start: found.start, end: found.end })
    }
  })
}

fn is_letter_at(line: [u8], at: Int) -> Bool { line.get(at) is some(byte) and byte.is_letter() }
