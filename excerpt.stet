// Draws labelled spans, notes and suggested fixes beneath excerpts of any text.

pub module

import ./src/source

pub type Source = source.Source
pub type Span = source.Span
pub type SpanFault = source.SpanFault
