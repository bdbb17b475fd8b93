// The routes by which boards get their pull lists.
import error
import json { Json }
import server/http { Request, SignedIn }
import server/verbs { Verbs }
import ./access
import ./paging { Page }
import ./state { database }

pub fn add_routes(edit router: http.Router<Text>) {
  router.read("GET /audits/:id/rounds/:round/pulls", list)
}

pub data PullView { box: Text, position: Int, draws: List<Int>, board: Text }
pub data PullList { pulls: List<PullView>, next: Text? }
pub PullList is Json

// A board gets its own ballots, and the official and the observers get every board's.
fn list(caller: SignedIn<Text>, request: Request, id: Str, round: Int, wanted: Page) -> PullList {
  database.read(request, state => {
    viewer = access.admit(state, caller.id, id, :see)
    sample_size = error.found(state.rounds.get((viewer.audit_id, round))).sample_size
    rows = state.pulls.all().under(viewer.audit_id)
    page = rows.page(wanted.from, wanted.limit, ((_, box, position), pull) => {
      if pull.round != round or not viewer.may_list(pull) { return none }
      PullView {
        box,
        position,
        draws: pull.draws.filter(draw => draw <= sample_size),
        board: pull.board,
      }
    })

    PullList { pulls: page.items, next: page.next }
  })
}
