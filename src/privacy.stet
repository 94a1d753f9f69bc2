// Proves that a researcher's replies give nothing away, even by a refusal. Nothing here runs.
part of files

type Outcome<T> = replied(T) | refused(error.Error)

fn outcome<T>(reply: fn() -> T fails error.Error) -> Outcome<T> {
  :replied(reply() catch refusal { return :refused(refusal) })
}

// Asking for a file tells a researcher nothing of anyone else's, and nothing that the checks found.
pub fn asking_tells_nothing(state: State, other: State, by: Researcher, id: Str) -> ProofOnly<Bool>
    fails nothing {
  claim result

  shown = outcome(() => show_reply(state, by, id))
  other_shown = outcome(() => show_reply(other, by, id))
  sent = outcome(() => download_reply(state, by, id))
  other_sent = outcome(() => download_reply(other, by, id))
  proof_only(
    if state.is_alike_for(other, by, id) {
      identical(shown, other_shown) and identical(sent, other_sent)
    }
  )
}

// Whether the checks turn an upload away, and in what words, depends on nothing but its text.
pub fn checking_tells_nothing(state: State, other: State, text: Str) -> ProofOnly<Bool>
    fails nothing {
  claim result

  (refusal, other_refusal) = (upload_refusal(state, text), upload_refusal(other, text))
  proof_only(identical(refusal, other_refusal))
}

fn upload_refusal(state: State, text: Str) -> error.Error? {
  _ = state.count_findings(text) catch refusal { return refusal }
  none
}
