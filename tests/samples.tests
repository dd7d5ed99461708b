// What the tests that read random scripts back make them from.

import smtlib { Sort, Term }

// A term, and the text that the reader should expand it to.
pub data Sample { term: Term, sort: Sort, text: Text }

pub fn terms_of(samples: [Sample]) -> List<Term> { samples.map(sample => sample.term) }

pub fn text_of(samples: [Sample]) -> Text { samples.map(sample => sample.text).join(" ") }
