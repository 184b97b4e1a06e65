// A senior reviewer's view of a case. It has no effect on the index.
import ../basket/item { Substitute }
import ../rules/link { Verdict }

pub view Opinion(substitute: Substitute, verdict: Verdict?) {
  opinion = substitute.opinion else return
  agrees = verdict == opinion

  <p class="opinion" class.agrees={agrees}>
    <b>
      if agrees { "The reviewer agrees." } else { "The reviewer would say: {opinion.label}." }
    </b>
    " {substitute.reason}"
  </p>
}
