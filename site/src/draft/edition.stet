// The rules by which each version of the page has read a draft. The earlier ones are kept only to
// find what a saved draft's marks were on.
import json { Json }

pub type Edition = first | second | third | fourth | fifth | sixth
pub Edition is Json

pub const latest = Edition.sixth

pub fn Edition.has_directions(self) -> Bool { self != :first }

pub fn Edition.joins_all_headings(self) -> Bool { self == :first }

pub fn Edition.skips_all_citations(self) -> Bool { self is not :first | :second }

pub fn Edition.has_unwritten_sections(self) -> Bool { self is not :first | :second }

pub fn Edition.has_labels(self) -> Bool { self is not :first | :second | :third }

pub fn Edition.knows_all_bullets(self) -> Bool { self is not :first | :second | :third }

pub fn Edition.knows_named_sources(self) -> Bool { self is not :first | :second | :third }

pub fn Edition.speaks_square_asides(self) -> Bool { self is :first | :second | :third }

pub fn Edition.parts_promised_headings(self) -> Bool { self is not :first | :second | :third }

pub fn Edition.has_continuations(self) -> Bool { self is not :first | :second | :third }

pub fn Edition.has_holds(self) -> Bool { self is not :first | :second | :third | :fourth }

pub fn Edition.knows_all_conclusions(self) -> Bool { @is_after_fifth() }

fn Edition.is_after_fifth(self) -> Bool { self is not :first | :second | :third | :fourth | :fifth }
