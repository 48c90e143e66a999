// Finds which parts of a changed sentence to highlight.
import diff

pub data Part { text: Text, is_new: Bool }

// Cuts a quotation where it starts or stops differing from the sentence that it replaces.
pub fn parts(quote: Str, original: Str) -> List<Part> {
  claim result.flat_map(part => part.text.bytes) == quote.bytes

  cut(quote, diff.words(original, quote))
}

// The diff only says where to cut. If it ever strays from the quotation, all the rest is new.
fn cut(quote: Str, segments: [diff.Segment]) -> List<Part> {
  claim result.flat_map(part => part.text.bytes) == quote.bytes

  var found = List<Part>(), rest = quote
  for segment in segments {
    if segment.kind == :removed { continue }
    rest = rest.strip_prefix(segment.text) else break
    found.push(Part { text: segment.text, is_new: segment.kind == :added })
  }

  if not rest.is_empty() { found.push(Part { text: rest, is_new: true }) }
  found
}
