// The match that the tests share.
import ./setup { Draft, Setup }

const sevens: Str = embed "../examples/sevens.txt"
const namatakula: Str = embed "../examples/namatakula.txt"
const votua: Str = embed "../examples/votua.txt"

pub fn sample_text() -> Text { "{sevens}{namatakula}{votua}" }

pub fn sample_setup() -> Setup {
  var draft = Draft.new()
  draft.add_file(sample_text())
  draft.finish()
}
