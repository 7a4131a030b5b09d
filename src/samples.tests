// The match that the tests share.
import ./scoresheet { Event, Scoring }
import ./setup { Draft, Setup, Side }

const sevens: Str = embed "../examples/sevens.txt"
const namatakula: Str = embed "../examples/namatakula.txt"
const votua: Str = embed "../examples/votua.txt"

pub fn sample_text() -> Text { "{sevens}{namatakula}{votua}" }

pub fn sample_setup() -> Setup {
  var draft = Draft.new()
  draft.add_file(sample_text())
  draft.finish()
}

pub fn scored(side: Side, code: Str, shirt: u32? = none) -> Event {
  method = sample_setup().methods.get(code) else panic("the sample table has this code")
  :score(Scoring { side, shirt, method })
}
