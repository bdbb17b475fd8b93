// The routes for an audit as a whole.
import error
import json { Json }
import server/http { Created, Reply, Request, Response }
import server/verbs { Verbs }
import ./accounts { Official }
import ./contests { Contests }
import ./names { Name }
import ./state { Audit, database }

pub fn add_routes(edit router: http.Router<Text>) {
  router.with(http.Options { max_body: 2 << 20 }, group => group.write("POST /audits", create))
}

data NewAudit is Json { name: Name, contests: Contests }
data AuditView is Json { id: Text, name: Text, contests: Contests }

fn describe(id: Str, audit: Audit) -> AuditView {
  AuditView { id, name: audit.name, contests: audit.contests }
}

fn create(official: Official, request: Request, new: NewAudit) -> Response {
  error.check(
    contests.have_distinct_names(new.contests),
    "two contests, or two candidates in one contest, have the same name",
    code: "duplicate_name",
  )

  database.write(request, official.caller, (state, tx) => {
    id = tx.new_id()
    audit = Audit { name: new.name, contests: new.contests }
    state.audits.insert(id, audit)
    Created(describe(id, audit)).respond()
  })
}
