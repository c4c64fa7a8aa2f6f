// The routes for patterns. Any member may publish one, and every member may read it.
import error
import json { Json }
import server/http { Created, Reply, Request, Response, SignedIn }
import server/verbs { Verbs }
import ./pattern { Flaw, Pattern }
import ./state { database, Published }

pub fn add_routes(edit router: http.Router<Text>) {
  router.read("GET /patterns", list)
  router.read("GET /patterns/:id", show)
  router.write("DELETE /patterns/:id", withdraw)
  router.with(http.Options { max_body: 1 << 20, cpu: 1s }, group => {
    group.write("POST /patterns", publish)
  })
}

data PatternSummary is Json { id: Text, title: Text }

data PatternPage { patterns: List<PatternSummary>, next: Text? }
PatternPage is Json { writes_null = true }

type PageSize = Int where 1 <= it <= 200
data Paging is http.Query { from: Text = "", limit: PageSize = 50 }

fn list(_: SignedIn<Text>, request: Request, paging: Paging) -> PatternPage {
  database.read(request, state => {
    page = state.patterns.all().page(paging.from, paging.limit, (id, published) => {
      PatternSummary { id, title: published.pattern.title }
    })

    PatternPage { patterns: page.items, next: page.next }
  })
}

fn show(_: SignedIn<Text>, request: Request, id: Str) -> Pattern {
  database.read(request, state => error.found(state.patterns.get(id)).pattern)
}

fn publish(caller: SignedIn<Text>, request: Request, pattern: Pattern) -> Response {
  if pattern.find_flaw() is some(flaw) { fail refusal_for(flaw) }
  database.write(request, caller, (state, tx) => {
    id = tx.new_id()
    state.patterns.insert(id, Published { designer: tx.user_id, pattern })
    Created(PatternSummary { id, title: pattern.title }).respond()
  })
}

fn refusal_for(flaw: Flaw) -> error.Error {
  reason: error.Sentence = match flaw {
    :repeated_color => "Two colors have the same name."
    :repeated_size => "Two sizes have the same name."
    :repeated_section => "Two sections of one size have the same name."
    :unlisted_color => "A row has a color that isn't among the pattern's colors."
    :mismatched_labels =>
      "Give a label for each of the pattern's colors and no other, or none at all."
    :too_many_parts => "A pattern can have at most 100 pairs of a section and a color."
  }

  error.bad_request(reason, code: "{flaw}")
}

fn withdraw(caller: SignedIn<Text>, request: Request, id: Str) -> Response {
  database.write(request, caller, (state, tx) => {
    if error.found(state.patterns.get(id)).designer != tx.user_id {
      fail error.forbidden("Only its designer can withdraw a pattern.", code: "not_designer")
    }

    if state.count_projects(id) > 0 {
      fail error.conflict("Someone is knitting this pattern.", code: "pattern_in_use")
    }

    state.patterns.remove(id)
    http.empty(204)
  })
}
