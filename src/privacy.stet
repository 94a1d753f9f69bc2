// Proves that a researcher's replies give nothing away, even by a refusal. Nothing here runs.
part of files

type Outcome<T> = replied(T) | refused(error.Error)

fn outcome<T>(reply: fn() -> T fails error.Error) -> Outcome<T> {
  :replied(reply() catch refusal { return :refused(refusal) })
}

// Asking for a file tells a researcher nothing of anyone else's, nothing that the checks found, and
// nothing of what's in their own until it's released, except that they've sent it before.
pub fn asking_tells_nothing(state: State, other: State, by: Researcher, id: Str) -> ProofOnly<Bool>
    fails nothing {
  claim result

  shown = outcome(() => show_reply(state, by, id))
  other_shown = outcome(() => show_reply(other, by, id))
  sent = outcome(() => download_reply(state, by, id))
  other_sent = outcome(() => download_reply(other, by, id))
  proof_only(
    if state.is_alike_for(other, by, id) {
      identical(shown, other_shown) and identical(sent, other_sent)
    }
  )
}
