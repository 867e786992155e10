// The rules by which each version of the page has read a draft. The earlier ones are kept only to
// find what a saved draft's marks were on.
import json { Json }

pub table Edition | has_directions: Bool | joins_all_headings: Bool | skips_all_citations: Bool {
  first           | false                | true                     | false
  second          | true                 | false                    | false
  third           | true                 | false                    | true
}

pub Edition is Json

pub const latest = Edition.third
