// What the librarian is asked before an exception is withdrawn.
import widgets/dialog
import ../../share/exception { Verdict }
import ../../share/wording

// Asks first if a closure would cancel a moved visit. With a `title`, it asks in any case.
pub fn is_agreed(verdict: Verdict, title: Text? = none) -> Bool {
  if verdict.entry.exception is :move(_, _) and verdict.fallback is some(:closed(day)) {
    return await dialog.confirm(
      "Withdraw this move?",
      "The boat is out of service on {wording.long_date(day)}, so the visit will be canceled.",
      accept: "Withdraw it",
      decline: "Keep the move",
      is_destructive: true,
    )
  }

  detail = title else return true
  await dialog.confirm("Withdraw this exception?", detail, accept: "Withdraw it")
}
