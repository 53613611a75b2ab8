// Every exception that was ever made, and what became of it.
import server/backend { Now, User }
import ../share/exception { Entry, Verdict }
import ./access
import ./account
import ./state { State }

// `verdict` is none once it has been withdrawn, or replaced by another for the same visit.
pub data LoggedException {
  entry: Entry,
  made_by: Text,
  verdict: Verdict?,
  withdrawn_by: Text?,
  is_published: Bool,
  may_withdraw: Bool,
}

export query list(user: User, db: State, now: Now) -> List<LoggedException> {
  draft = access.draft(db, user)
  planned = draft.forecast(db.published, now)
  verdicts = Map.of(planned.verdicts, verdict => (copy verdict.entry.id, copy verdict))
  published_revision = db.published.latest()?.draft_revision else 0
  may_edit = access.allowed(user).has(:edit_draft)
  draft.exceptions.all().to_list().map(((id, saved)) => LoggedException {
    entry: saved.entry(id),
    made_by: account.name_of(db, saved.made.by),
    verdict: verdicts.get(id),
    withdrawn_by: saved.withdrawn.map(stamp => account.name_of(db, stamp.by)),
    is_published: saved.revision < published_revision,
    may_withdraw: may_edit
      and verdicts.get(id) is some(verdict)
      and planned.why_not_withdraw(verdict) is none,
  })
}
